// Takes in a run's declarations. It checks that they belong together, makes the lines of the stock
// from the incoming ones, and groups the outgoing ones.
import time { Date }
import ./accounting { are_in_order, came_as, holds_what_came }
import ./declarations { Declaration, Entry }
import ./goods { LineName }
import ./recipes { RecipeBook }
import ./stock { Amount, IncomingLine, is_by, is_later }
import ./turns { are_in_turn }

// The declarations contradict each other or the recipes, so no result could be trusted.
pub data Conflict { reason: Text }

spec fn have_own_numbers(declarations: [Declaration]) -> Bool {
  every later, declaration in declarations {
    every at in 0..later { declarations[at].number != declaration.number }
  }
}

pub fn check_numbers(declarations: [Declaration]) {
  claim if succeeds { have_own_numbers(declarations) }

  var numbers = Set<Text>()
  for declaration in declarations {
    if numbers.has(declaration.number) {
      fail Conflict { reason: "declaration {declaration.number} is given twice" }
    }

    numbers.add(declaration.number)
  }
}

pub fn only_trader(declarations: [Declaration]) -> Text {
  first = declarations.first() else fail Conflict { reason: "the files hold no declarations" }
  for declaration in declarations {
    if declaration.trader != first.trader {
      fail Conflict {
        reason: "declaration {declaration.number} is for trader {declaration.trader}, "
          + "but {first.number} is for {first.trader}",
      }
    }
  }

  first.trader
}

// `declarations` have to be in their turns, which settles the order of the lines.
pub fn incoming_lines(declarations: [Declaration], book: RecipeBook) -> List<IncomingLine> {
  proved require are_in_turn(declarations)
  claim if succeeds {
    holds_what_came(book, result, declarations) and are_in_order(result)
  }

  var lines = List<IncomingLine>()
  for at, declaration in declarations {
    invariant holds_what_came(book, lines, declarations[..at]) and are_in_order(lines)

    if declaration.direction is :outgoing { continue }
    lines.append(declaration.items.map(item => incoming_line(declaration, item.entry, book)))
  }

  lines
}

fn incoming_line(declaration: Declaration, entry: Entry, book: RecipeBook) -> IncomingLine {
  require declaration.direction is :incoming
  claim if succeeds { came_as(book, result, declaration, entry) }

  name = LineName { declaration: declaration.number, item: entry.number }
  value = entry.value else panic("an incoming item isn't read without a value")
  unpacked = book.on(declaration.date).unpack(entry.need()) catch e {
    fail Conflict { reason: "{name}: {e.reason}" }
  }

  brought = Amount { quantity: unpacked.quantity, value }
  IncomingLine {
    name,
    date: declaration.date,
    goods: entry.goods,
    declared_unit: entry.unit,
    unit: unpacked.unit,
    brought,
  }
}

// The outgoing declarations, by what the run does with them.
pub data Outgoing {
  with_w_lines: List<Declaration> = [],  // Their write-offs stand.
  due: List<Declaration> = [],           // They're to be matched now.
  later: List<Declaration> = [],         // They're to be matched by a later run.
}

pub fn group_outgoing(take declarations: List<Declaration>, until: Date?) -> Outgoing {
  proved require are_in_turn(declarations)
  claim are_grouped(result, old declarations, until) and are_in_turn(result.due)

  var groups = Outgoing {}
  for at, declaration in take declarations {
    invariant are_grouped(groups, (old declarations)[..at], until) and are_in_turn(groups.due)
    invariant every each in groups.due { (old declarations)[..at].has(each) }

    if declaration.direction is :incoming { continue }
    if declaration.came_with_w_lines() {
      groups.with_w_lines.push(declaration)
    } else if is_later(declaration.date, until) {
      groups.later.push(declaration)
    } else {
      groups.due.push(declaration)
    }
  }

  groups
}

spec fn are_grouped(groups: Outgoing, all: [Declaration], until: Date?) -> Bool {
  every given: Declaration {
    times = all.count(each => each == given)
    groups.with_w_lines.count(each => each == given)
        == (if given.came_with_w_lines() { times } else { 0 })
      and groups.due.count(each => each == given)
        == (if is_open(given) and is_by(given.date, until) { times } else { 0 })
      and groups.later.count(each => each == given)
        == (if is_open(given) and not is_by(given.date, until) { times } else { 0 })
  }
}

spec fn is_open(declaration: Declaration) -> Bool {
  declaration.direction is :outgoing and not declaration.came_with_w_lines()
}
