// Picks the day whose recipes count for an outgoing item, and finds the items for which that day
// may be the wrong one.
import time { Date }
import ./accounting { came_packed_in, day_that_counts, mixes_sizes }
import ./declarations { Entry }
import ./recipes { RecipeBook, Recipes }
import ./stock { Completed, IncomingLine, Stock, WriteOff }

fn is_packed_in(book: RecipeBook, line: IncomingLine, unit: Text) -> Bool {
  claim result == came_packed_in(book, line, unit)

  line.declared_unit == unit or book.opens_through(line.goods.product, line.declared_unit, unit)
}

// `date` is the declaration's. If the very packs that came in are leaving, they're still that size.
pub fn recipes_for(book: RecipeBook, stock: Stock, date: Date, entry: Entry) -> Recipes {
  from book
  claim identical(result, book.on(day_that_counts(book, stock.lines, date, entry)))

  // No item is counted by a recipe that's later than its declaration.
  claim result.day <= date

  name = entry.source else return book.on(date)
  line = stock.lines[stock.find(name) else return book.on(date)]
  book.on(if line.date <= date and is_packed_in(book, line, entry.unit) { line.date } else { date })
}

// An item that names no line may be old packs that were counted at a new size.
fn is_doubtful(book: RecipeBook, date: Date, entry: Entry, line: IncomingLine) -> Bool {
  claim result == mixes_sizes(book, date, entry, line)

  entry.source is none
    and line.goods == entry.goods
    and is_packed_in(book, line, entry.unit)
    and book.is_resized(entry.goods.product, entry.unit, line.date, date)
}

// `unit` is that of the write-off's item.
pub data Doubt { write_off: WriteOff, unit: Text }

// Returns the write-offs that the desk has to look at, in the order of their W lines.
pub fn doubts(book: RecipeBook, lines: [IncomingLine], done: Completed) -> List<Doubt> {
  spec date = done.declaration.date
  claim every doubt: Doubt {
    result.has(doubt)
      == (not done.declaration.is_completed()
        and done.write_offs.has(doubt.write_off)
        and any item in done.declaration.items {
          item.entry.number == doubt.write_off.item
            and item.entry.unit == doubt.unit
            and doubt.write_off.line < lines.size
            and mixes_sizes(book, date, item.entry, lines[doubt.write_off.line])
        })
  }

  declaration = done.declaration
  if not book.has_dated_packs or declaration.is_completed() { return [] }

  // Items that name no line are served in their own order, so their write-offs are in it too.
  done.write_offs.filter_map(write_off => {
    entry = declaration.entry(write_off.item) else panic("every write-off is for an item")
    if not is_doubtful(book, declaration.date, entry, lines[write_off.line]) { return none }
    Doubt { write_off, unit: entry.unit }
  })
}
