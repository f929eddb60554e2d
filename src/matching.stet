// The steps of a run, from its declarations and recipes to its outcome.
import time { Date }
import ./accounting { accounts_for, are_in_order, holds_what_came, is_as_written }
import ./declarations { Declaration }
import ./earlier
import ./intake { Conflict, Outgoing }
import ./recipes { RecipeBook }
import ./settling { Refused, settle }
import ./stock { Completed, IncomingLine, Stock, is_by, is_later }
import ./takers
import ./turns { are_in_turn, is_still_to_come, were_settled_in_turn }

// Each outgoing declaration is in one of three lists, which are saved as completed.txt, refused.txt
// and later.txt. The stock has all the incoming lines and all the W lines that were given, even
// those dated after `until`. So later ones are checked as usual, and filed W lines keep their
// goods.
pub data Outcome {
  trader: Text,
  until: Date?,
  stock: Stock,
  refused: List<Refused>,
  later: List<Declaration>,
  counts: Counts,
}

// How many declarations there are of each kind that the summary gives.
pub data Counts {
  completed: Size,  // By this run.
  refused: Size,
  kept: Size,         // Those that came with W lines, up to `until`.
  after_until: Size,  // Of every kind, so there may be more than later.txt holds.
}

pub fn match_all(
  take declarations: List<Declaration>,
  book: RecipeBook,
  until: Date? = none,
) -> Outcome {
  claim if succeeds { holds_what_came(book, result.stock.lines, old declarations) }

  claim if succeeds { are_in_order(result.stock.lines) }

  // One trader's goods never cover another's.
  claim if succeeds {
    every given in old declarations { given.trader == result.trader }
  }

  claim if succeeds {
    result.until == until
      and result.counts.after_until == (old declarations).count(each => not is_by(each.date, until))
  }

  // Each outgoing declaration up to the chosen day is completed or refused, just once. No later one
  // is matched, and none that an earlier run completed is lost.
  claim if succeeds {
    every given: Declaration {
      result.stock.completed.count(done => done.declaration == given)
          + result.refused.count(refusal => refusal.declaration == given)
        == if given.came_with_w_lines()
            or (given.direction is :outgoing and is_by(given.date, until)) {
              (old declarations).count(each => each == given)
            } else {
              0
            }
    }
  }

  // No outgoing declaration is lost or doubled, whatever its date.
  claim if succeeds {
    every given: Declaration {
      result.stock.completed.count(done => done.declaration == given)
          + result.refused.count(refusal => refusal.declaration == given)
          + result.later.count(each => each == given)
        == if given.direction is :outgoing {
          (old declarations).count(each => each == given)
        } else {
          0
        }
    }
  }

  claim if succeeds {
    every done in result.stock.completed { stands(book, result.stock.lines, done) }
  }

  claim if succeeds { were_settled_in_turn(book, result.stock, result.refused) }

  // One that an earlier run completed is never refused.
  claim if succeeds {
    every refusal in result.refused { not refusal.declaration.came_with_w_lines() }
  }

  intake.check_numbers(declarations)
  trader = intake.only_trader(declarations)
  after_until = declarations.count(declaration => is_later(declaration.date, until))

  declarations.sort_by(declaration => declaration.turn())
  prove every given: Declaration {
    declarations.count(each => each == given) == (old declarations).count(each => each == given)
  }

  var stock = Stock.new(intake.incoming_lines(declarations, book))
  prove holds_what_came(book, stock.lines, old declarations)
  Outgoing { with_w_lines, due, later } = intake.group_outgoing(declarations, until)
  open_days = due.map(each => each.date) + later.map(each => each.date)
  enter_w_lines(edit stock, book, with_w_lines, open_days)
  var refused = settle_in_turn(edit stock, book, due)

  spec unnamed = refused
  takers.name_takers(edit refused, stock)
  proof turns.naming_keeps_turns(book, stock, unnamed, refused)

  counts = count_up(stock, refused, until, after_until)
  Outcome { trader, until, stock, refused, later, counts }
}

// `open_days` has the dates of the declarations that are still to be matched, in order.
fn enter_w_lines(
  edit stock: Stock,
  book: RecipeBook,
  take declarations: List<Declaration>,
  open_days: [Date],
) {
  proved require stock.completed.is_empty()
    and every each in declarations { each.came_with_w_lines() }
  claim stock.lines == old stock.lines
  claim if succeeds {
    every given: Declaration {
      times_settled(given, stock, []) == (old declarations).count(each => each == given)
    }
  }

  claim if succeeds {
    every done in stock.completed {
      done.declaration.came_with_w_lines() and stands(book, stock.lines, done)
    }
  }

  for declaration in take declarations {
    number = copy declaration.number
    earlier.enter(edit stock, declaration, book, open_days) catch objection {
      fail Conflict { reason: "the W lines of {number} can't stand: {objection.reason}" }
    }
  }
}

// Completes each declaration that the stock can cover when its turn comes, and returns the others.
fn settle_in_turn(
  edit stock: Stock,
  book: RecipeBook,
  take due: List<Declaration>,
) -> List<Refused> {
  proved require are_in_turn(due) and every each in due { not each.came_with_w_lines() }
  proved require every done in stock.completed {
    done.declaration.came_with_w_lines() and stands(book, stock.lines, done)
  }

  claim stock.lines == old stock.lines
  claim every done in stock.completed { stands(book, stock.lines, done) }
  claim were_settled_in_turn(book, stock, result)
  claim every refusal in result { not refusal.declaration.came_with_w_lines() }
  claim every given: Declaration {
    times_settled(given, stock, result)
      == times_settled(given, old stock, []) + (old due).count(each => each == given)
  }

  var refused = List<Refused>()
  for at, declaration in take due {
    invariant were_settled_in_turn(book, stock, refused)
    invariant every next in at..(old due).size { is_still_to_come((old due)[next], stock, refused) }
    invariant every given: Declaration {
      times_settled(given, stock, refused)
        == times_settled(given, old stock, []) + (old due)[..at].count(each => each == given)
    }

    spec before = stock
    if settle(edit stock, book, declaration) is some(refusal) {
      proof turns.refusing_keeps_turns(book, stock, refused, refusal)
      refused.push(refusal)
    } else {
      spec done = stock.completed[before.completed.size]
      proof turns.completing_keeps_turns(book, before, refused, done, stock)
    }
  }

  refused
}

fn count_up(stock: Stock, refused: [Refused], until: Date?, after_until: Size) -> Counts {
  var counts = Counts { completed: 0, refused: refused.size, kept: 0, after_until }
  for done in stock.completed {
    if not done.declaration.came_with_w_lines() {
      counts.completed += 1
    } else if not is_later(done.declaration.date, until) {
      counts.kept += 1
    }
  }

  counts
}

spec fn times_settled(given: Declaration, stock: Stock, refused: [Refused]) -> Int {
  stock.completed.count(done => done.declaration == given)
    + refused.count(refusal => refusal.declaration == given)
}

// The write-offs account for the declaration, and if it came with W lines, they're those.
spec fn stands(book: RecipeBook, lines: [IncomingLine], done: Completed) -> Bool {
  accounts_for(book, lines, done.declaration, done.write_offs)
    and (not done.declaration.came_with_w_lines()
      or is_as_written(book, lines, done.declaration, done.write_offs))
}
