// Checks that a run's declarations belong together, and makes the lines of its stock from them.
import ./accounting { are_in_order, came_as, holds_what_came }
import ./declarations { Declaration, Entry }
import ./goods { LineName }
import ./recipes { RecipeBook }
import ./stock { Amount, IncomingLine }
import ./turns { goes_before }

// The declarations contradict each other or the recipes, so no result could be trusted.
pub data Conflict { reason: Text }

spec fn have_own_numbers(declarations: [Declaration]) -> Bool {
  every later, declaration in declarations {
    every at in 0..later { declarations[at].number != declaration.number }
  }
}

pub fn check_numbers(declarations: [Declaration]) {
  claim if succeeds { have_own_numbers(declarations) }

  var numbers = Set<Text>()
  for declaration in declarations {
    if numbers.has(declaration.number) {
      fail Conflict { reason: "declaration {declaration.number} is given twice" }
    }

    numbers.add(declaration.number)
  }
}

pub fn only_trader(declarations: [Declaration]) -> Text {
  first = declarations.first() else fail Conflict { reason: "the files hold no declarations" }
  for declaration in declarations {
    if declaration.trader != first.trader {
      fail Conflict {
        reason: "declaration {declaration.number} is for trader {declaration.trader}, "
          + "but {first.number} is for {first.trader}",
      }
    }
  }

  first.trader
}

// `declarations` have to be in their turns, which settles the order of the lines.
pub fn incoming_lines(declarations: [Declaration], book: RecipeBook) -> List<IncomingLine> {
  proved require every later, declaration in declarations {
    every at in 0..later { goes_before(declarations[at], declaration) }
  }

  claim if succeeds {
    holds_what_came(book, result, declarations) and are_in_order(result)
  }

  var lines = List<IncomingLine>()
  for at, declaration in declarations {
    invariant holds_what_came(book, lines, declarations[..at]) and are_in_order(lines)

    if declaration.direction is :outgoing { continue }
    lines.append(declaration.items.map(item => incoming_line(declaration, item.entry, book)))
  }

  lines
}

fn incoming_line(declaration: Declaration, entry: Entry, book: RecipeBook) -> IncomingLine {
  require declaration.direction is :incoming
  claim if succeeds { came_as(book, result, declaration, entry) }

  name = LineName { declaration: declaration.number, item: entry.number }
  value = entry.value else panic("an incoming item isn't read without a value")
  unpacked = book.on(declaration.date).unpack(entry.need()) catch e {
    fail Conflict { reason: "{name}: {e.reason}" }
  }

  brought = Amount { quantity: unpacked.quantity, value }
  IncomingLine {
    name,
    date: declaration.date,
    goods: entry.goods,
    declared_unit: entry.unit,
    unit: unpacked.unit,
    brought,
  }
}
