// Picks the day whose recipes count for an outgoing item.
import time { Date }
import ./accounting { came_packed_in, day_that_counts }
import ./declarations { Entry }
import ./recipes { RecipeBook, Recipes }
import ./stock { IncomingLine, Stock }

fn is_packed_in(book: RecipeBook, line: IncomingLine, unit: Text) -> Bool {
  claim result == came_packed_in(book, line, unit)

  line.declared_unit == unit or book.opens_through(line.goods.product, line.declared_unit, unit)
}

// `date` is the declaration's. If the very packs that came in are leaving, they're still that size.
pub fn recipes_for(book: RecipeBook, stock: Stock, date: Date, entry: Entry) -> Recipes {
  from book
  claim identical(result, book.on(day_that_counts(book, stock.lines, date, entry)))

  // No item is counted by a recipe that's later than its declaration.
  claim result.day <= date

  name = entry.source else return book.on(date)
  line = stock.lines[stock.find(name) else return book.on(date)]
  book.on(if line.date <= date and is_packed_in(book, line, entry.unit) { line.date } else { date })
}
