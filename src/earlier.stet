// Enters the declarations that an earlier run completed. They may have been filed, so their
// write-offs stand as they are: matching them afresh could give their lines to someone else.
import time { Date }
import ./accounting {
  accounts_for, accounts_for_item, assembly_of, counted_by, is_as_written, item_is_as_written,
  of_item, says,
}
import ./counting { recipes_for }
import ./declarations { Declaration, Entry, Item }
import ./goods { Gap, ItemNumber, Need, quantity_text }
import ./recipes { RecipeBook, Recipes }
import ./stock { Amount, IncomingLine, Stock, WriteOff }
import ./tracing { Surplus }
import ./wrong_lines

// Why a declaration's W lines can't stand, which stops the run.
pub data Objection { reason: Text }

// Fails if the write-offs don't fit the stock, or don't account for exactly the items. `open_days`
// has the dates of the declarations that are still to be matched, in order.
pub fn enter(
  edit stock: Stock,
  take declaration: Declaration,
  book: RecipeBook,
  open_days: [Date],
) {
  claim stock.lines == old stock.lines
  claim if succeeds {
    stock.completed.last() is some(done)
      and stock.completed == old stock.completed + [done]
      and done.declaration == old declaration
      and is_as_written(book, stock.lines, done.declaration, done.write_offs)
      and accounts_for(book, stock.lines, done.declaration, done.write_offs)
  }

  var write_offs = List<WriteOff>()
  for at, item in declaration.items {
    invariant every done in declaration.items[..at] {
      item_is_as_written(
        book,
        stock.lines,
        declaration.date,
        done,
        of_item(write_offs, done.entry.number),
      )
        and accounts_for_item(
          counted_by(book, stock.lines, declaration.date, done.entry),
          stock.lines,
          done.entry,
          of_item(write_offs, done.entry.number),
        )
    }

    invariant every each in write_offs {
      any done in 0..at { declaration.items[done].entry.number == each.item }
    }

    stated = read_item(item, declaration.date, stock, book, open_days) catch fault {
      reason = match take fault {
        Objection(objection) => objection.reason
        Gap(gap) => gap.reason
        Surplus(over) =>
          "takes {quantity_text(over.quantity)} {over.ware.unit} too many of {over.ware.goods}"
      }

      fail Objection { reason: "item {item.entry.number}: {reason}" }
    }

    proof accounting.adds_to_one_item(write_offs, stated, item.entry.number)
    write_offs.append(stated)
  }

  stock.complete(declaration, write_offs) catch misfit {
    line = stock.lines[misfit.line]
    fail Objection {
      reason: if misfit.reason is :not_arrived {
        wrong_lines.not_arrived(line)
      } else {
        "{line.name} would be written off for more than it brought in"
      },
    }
  }
}

fn read_item(
  item: Item,
  date: Date,
  stock: Stock,
  book: RecipeBook,
  open_days: [Date],
) -> List<WriteOff> {
  claim if succeeds {
    item_is_as_written(book, stock.lines, date, item, result)
      and accounts_for_item(
        counted_by(book, stock.lines, date, item.entry),
        stock.lines,
        item.entry,
        result,
      )
      and every each in result { each.item == item.entry.number }
  }

  stated = item.write_offs.map(
    each => look_up(item.entry.number, each.entry, date, stock, book, open_days)
  )
  check_cover(item.entry, stated, stock.lines, recipes_for(book, stock, date, item.entry))
  stated
}

fn look_up(
  item: ItemNumber,
  entry: Entry,
  date: Date,
  stock: Stock,
  book: RecipeBook,
  open_days: [Date],
) -> WriteOff {
  claim if succeeds {
    result.item == item and says(book, stock.lines, date, entry, result)
  }

  (some(name), some(value)) = (entry.source, entry.value)
    else panic("a W line isn't read without its value and its incoming line")
  line = stock.find(name) else fail Objection { reason: wrong_lines.missing(name) }

  // A W line names a line too, so if it's in one of that line's packs, it took packs of that size.
  recipes = recipes_for(book, stock, date, entry)
  taken = recipes.unpack(entry.need())
  if stock.lines[line].goods != taken.goods or stock.lines[line].unit != taken.unit {
    fail Objection { reason: "{name} doesn't hold {taken.unit} of {taken.goods}" }
  }

  check_size(entry, taken, stock.lines[line], recipes, open_days)
  WriteOff { item, line, amount: Amount { quantity: taken.quantity, value } }
}

// W lines come off the stock first, whatever their date. So one whose size rests on a later recipe
// would let that recipe change what an earlier declaration finds on its line. A size can change and
// change back, so this tries the first open day after each new recipe.
fn check_size(entry: Entry, taken: Need, line: IncomingLine, recipes: Recipes, open_days: [Date]) {
  var day = max(line.date, open_days.first() else return)
  while day < recipes.day {
    if recipes.book.on(day).unpack(entry.need()) != taken {
      fail Objection {
        reason: "{entry.unit} was another size on {day}, "
          + "so write what's taken from {line.name} in {taken.unit}",
      }
    }

    change = recipes.book.next_change(entry.goods, entry.unit, day) else return
    day = open_days.get(open_days.partition_point(open => open < change)) else return
  }
}

// The write-offs have to be from any line that the item names, and enough, with none over.
fn check_cover(entry: Entry, stated: [WriteOff], lines: [IncomingLine], recipes: Recipes) {
  claim if succeeds { accounts_for_item(recipes, lines, entry, stated) }

  if entry.source is some(name) {
    for write_off in stated {
      line = lines[write_off.line]
      if line.name != name {
        fail Objection { reason: "names {name}, but takes from another line" }
      }

      if line.goods != entry.goods {
        fail Objection { reason: wrong_lines.other_goods(line, entry.goods) }
      }
    }
  }

  kits = tracing.kits_assembled(recipes, lines, entry, stated)
  proof accounting.is_witness(recipes, lines, entry, stated, assembly_of(kits))
}
