// What it means for each declaration of a run to be settled in its turn. Only claims use these.
part proofs/turns

import ./accounting { takes_oldest_first }
import ./declarations { Declaration }
import ./recipes { RecipeBook }
import ./settling { Refused, is_justified }
import ./stock { Completed, IncomingLine, Stock }
import ./takers { are_alike }

pub spec fn goes_before(a: Declaration, b: Declaration) -> Bool {
  a.date < b.date or (a.date == b.date and a.number < b.number)
}

pub spec fn are_in_turn(declarations: [Declaration]) -> Bool {
  every later, declaration in declarations {
    every at in 0..later { goes_before(declarations[at], declaration) }
  }
}

// Those that had been completed when this one's turn came. An earlier run's all go first.
pub spec fn ahead_of(declaration: Declaration, completed: [Completed]) -> [Completed] {
  completed.filter(done => {
    done.declaration.came_with_w_lines() or goes_before(done.declaration, declaration)
  })
}

// Here and below, a stock's lines and completed declarations settle what it has left.
pub spec fn took_oldest(lines: [IncomingLine], ahead: [Completed], done: Completed) -> Bool {
  opaque

  any stock: Stock {
    stock.lines == lines
      and stock.completed == ahead
      and takes_oldest_first(stock, done.declaration, done.write_offs)
  }
}

pub spec fn had_cause(
  book: RecipeBook,
  lines: [IncomingLine],
  ahead: [Completed],
  refusal: Refused,
) -> Bool {
  opaque

  any stock: Stock {
    stock.lines == lines
      and stock.completed == ahead
      and is_justified(book, stock, refusal.declaration, refusal.reasons)
  }
}

// Against the stock as it stood at its turn, each declaration that this run completed went oldest
// first, and each that it refused had to be.
pub spec fn were_settled_in_turn(book: RecipeBook, stock: Stock, refused: [Refused]) -> Bool {
  (every done in stock.completed {
    done.declaration.came_with_w_lines()
      or took_oldest(stock.lines, ahead_of(done.declaration, stock.completed), done)
  })
    and every refusal in refused {
      had_cause(book, stock.lines, ahead_of(refusal.declaration, stock.completed), refusal)
    }
}

// Says that this declaration's turn is after that of all those that have been settled.
pub spec fn is_still_to_come(declaration: Declaration, stock: Stock, refused: [Refused]) -> Bool {
  (every done in stock.completed {
    done.declaration.came_with_w_lines() or goes_before(done.declaration, declaration)
  }) and every refusal in refused { goes_before(refusal.declaration, declaration) }
}
