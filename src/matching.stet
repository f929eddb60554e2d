// Takes the outgoing declarations in date order, and completes or refuses each.
import time { Date }
import ./accounting { accounts_for, are_in_order, holds_what_came, is_as_written }
import ./declarations { Declaration }
import ./earlier
import ./intake { Conflict }
import ./recipes { RecipeBook }
import ./settling { Refused, settle }
import ./stock { Completed, IncomingLine, Stock, is_by, is_later }
import ./takers
import ./turns { is_still_to_come, were_settled_in_turn }

// The stock's completed declarations begin with the `earlier_count` that came with their W lines.
// Those and the incoming lines are all there, even if they're among the `later_count` declarations
// that are dated after `until`. So later ones are checked as usual, and filed W lines keep their
// goods.
pub data Outcome {
  trader: Text,
  until: Date?,
  stock: Stock,
  earlier_count: Size,
  later_count: Size,
  refused: List<Refused>,
  unmatched: List<Declaration>,  // The later outgoing ones that have no W lines, in their turns.
}

pub fn match_all(
  take declarations: List<Declaration>,
  book: RecipeBook,
  until: Date? = none,
) -> Outcome {
  claim if succeeds { holds_what_came(book, result.stock.lines, old declarations) }

  claim if succeeds { are_in_order(result.stock.lines) }

  // One trader's goods never cover another's.
  claim if succeeds {
    every given in old declarations { given.trader == result.trader }
  }

  claim if succeeds {
    result.until == until
      and result.later_count == (old declarations).count(each => not is_by(each.date, until))
  }

  // Each outgoing declaration up to the chosen day is completed or refused, just once. No later one
  // is matched, and none that an earlier run completed is lost.
  claim if succeeds {
    every given: Declaration {
      result.stock.completed.count(done => done.declaration == given)
          + result.refused.count(refusal => refusal.declaration == given)
        == if given.came_with_w_lines()
            or (given.direction is :outgoing and is_by(given.date, until)) {
              (old declarations).count(each => each == given)
            } else {
              0
            }
    }
  }

  // No outgoing declaration is lost or doubled, whatever its date.
  claim if succeeds {
    every given: Declaration {
      result.stock.completed.count(done => done.declaration == given)
          + result.refused.count(refusal => refusal.declaration == given)
          + result.unmatched.count(each => each == given)
        == if given.direction is :outgoing {
          (old declarations).count(each => each == given)
        } else {
          0
        }
    }
  }

  claim if succeeds {
    every done in result.stock.completed { stands(book, result.stock.lines, done) }
  }

  claim if succeeds { were_settled_in_turn(book, result.stock, result.refused) }

  // One that an earlier run completed is never refused.
  claim if succeeds {
    every refusal in result.refused { not refusal.declaration.came_with_w_lines() }
  }

  intake.check_numbers(declarations)
  trader = intake.only_trader(declarations)
  later_count = declarations.count(declaration => is_later(declaration.date, until))

  declarations.sort_by(declaration => declaration.turn())
  var stock = Stock.new(intake.incoming_lines(declarations, book)), refused = List<Refused>()
  open_days = declarations.filter_map(
    each => if each.direction is :outgoing and not each.came_with_w_lines() {
      each.date
    } else {
      none
    }
  )
  spec sorted = declarations
  prove every given: Declaration {
    sorted.count(each => each == given) == (old declarations).count(each => each == given)
  }

  for at, declaration in declarations {
    invariant every given: Declaration {
      stock.completed.count(done => done.declaration == given)
        == if given.came_with_w_lines() { sorted[..at].count(each => each == given) } else { 0 }
    }

    if not declaration.came_with_w_lines() { continue }
    earlier.enter(edit stock, declaration, book, open_days) catch gap {
      fail Conflict { reason: "the W lines of {declaration.number} can't stand: {gap.reason}" }
    }
  }

  earlier_count = stock.completed.size
  var unmatched = List<Declaration>()
  for at, declaration in take declarations {
    invariant were_settled_in_turn(book, stock, refused)
    invariant every later in at..sorted.size { is_still_to_come(sorted[later], stock, refused) }
    invariant every given: Declaration {
      stock.completed.count(done => done.declaration == given)
          + refused.count(refusal => refusal.declaration == given)
        == if given.came_with_w_lines() {
          sorted.count(each => each == given)
        } else if given.direction is :outgoing and is_by(given.date, until) {
          sorted[..at].count(each => each == given)
        } else {
          0
        }
    }

    invariant every given: Declaration {
      unmatched.count(each => each == given)
        == if given.direction is :outgoing
            and not given.came_with_w_lines()
            and not is_by(given.date, until) {
              sorted[..at].count(each => each == given)
            } else {
              0
            }
    }

    if declaration.direction is :incoming or declaration.came_with_w_lines() { continue }
    if is_later(declaration.date, until) {
      unmatched.push(declaration)
      continue
    }

    spec before = stock
    if settle(edit stock, book, declaration) is some(refusal) {
      proof turns.refusing_keeps_turns(book, stock, refused, refusal)
      refused.push(refusal)
    } else {
      proof turns.completing_keeps_turns(
        book,
        before,
        refused,
        stock.completed[before.completed.size],
        stock,
      )
    }
  }

  spec unnamed = refused
  takers.name_takers(edit refused, stock.completed[..earlier_count], stock.lines)
  proof turns.naming_keeps_turns(book, stock, unnamed, refused)
  Outcome { trader, until, stock, earlier_count, later_count, refused, unmatched }
}

// The write-offs account for the declaration, and if it came with W lines, they're those.
spec fn stands(book: RecipeBook, lines: [IncomingLine], done: Completed) -> Bool {
  accounts_for(book, lines, done.declaration, done.write_offs)
    and (not done.declaration.came_with_w_lines()
      or is_as_written(book, lines, done.declaration, done.write_offs))
}
