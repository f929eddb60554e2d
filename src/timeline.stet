// A value that changes on certain dates, as a recipe does.
import time { Date }

pub data Change<T> { date: Date, value: T }

// `first` holds from the beginning, and each change from its date until that of the next.
pub type Timeline<T> { pub readonly first: T, pub readonly changes: List<Change<T>> }
  claim every later, change in @changes {
    every at in 0..later { @changes[at].date < change.date }
  }

pub fn Timeline.new<T: Copy + Owned>(take first: T, dated: Map<Date, T>) -> Timeline<T> {
  claim identical(result.first, old first)
  claim every change in result.changes {
    dated.has(change.date) and identical(change.value, dated[change.date])
  }

  claim every date, _ in dated {
    any change in result.changes { change.date == date }
  }

  changes = dated.keys().sorted().map(date => Change { date, value: dated[date] })
  Timeline { first, changes }
}

// Says that this is the latest change that's dated on or before the day.
spec fn Timeline.is_in_force<T>(self, change: Change<T>, day: Date) -> Bool {
  change.date <= day and every other in @changes { other.date <= change.date or other.date > day }
}

pub fn Timeline.on<T>(self, day: Date) -> read T {
  claim if @changes.all(change => change.date > day) {
    identical(result, @first)
  } else {
    any change in @changes {
      @is_in_force(change, day) and identical(result, change.value)
    }
  }

  begun = @changes.partition_point(change => change.date <= day)
  if begun == 0 { @first } else { @changes[begun - 1].value }
}

// Returns the date of the first change after a day.
pub fn Timeline.next_change<T>(self, day: Date) -> Date? {
  @changes.get(@changes.partition_point(change => change.date <= day))?.date
}

// A change makes no difference to the days before it.
pub proof fn past_is_kept<T: Copy + Owned>(
  first: T,
  dated: Map<Date, T>,
  more: Map<Date, T>,
  day: Date,
) {
  require every date: Date { date > day or identical(dated.get(date), more.get(date)) }
  claim identical(Timeline.new(first, dated).on(day), Timeline.new(first, more).on(day))
}
