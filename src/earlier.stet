// Enters the declarations that an earlier run completed. They may have been filed, so their
// write-offs stand as they are: matching them afresh could give their lines to someone else.
import ./declarations { Declaration, Entry, Item }
import ./goods { Gap, Need, Tally, add_up, quantity_text }
import ./recipes { Recipes }
import ./stock { Amount, IncomingLine, Stock, WriteOff }
import ./tracing { Tracing }

// Fails if the write-offs don't fit the stock, or don't account for exactly the items.
pub fn enter(edit stock: Stock, take declaration: Declaration, recipes: Recipes) {
  var write_offs = List<WriteOff>()
  for item in declaration.items {
    {
      stated = item.write_offs.map(each => look_up(each.entry, stock, recipes))
      check_cover(item, stated, stock.lines, recipes)
      write_offs.append(stated)
    } catch gap {
      fail Gap { reason: "item {item.entry.number}: {gap.reason}" }
    }
  }

  stock.complete(declaration, write_offs) catch misfit {
    line = stock.lines[misfit.line]
    fail Gap {
      reason: if misfit.reason is :not_arrived {
        "{line.name} didn't arrive until {line.date}"
      } else {
        "{line.name} would be written off for more than it brought in"
      },
    }
  }
}

fn look_up(entry: Entry, stock: Stock, recipes: Recipes) -> WriteOff {
  (some(name), some(value)) = (entry.source, entry.value)
    else panic("a W line isn't read without its value and its incoming line")
  line = stock.find(name) else fail Gap { reason: "there is no incoming line {name}" }
  taken = recipes.unpack(entry.need())
  if stock.lines[line].goods != taken.goods or stock.lines[line].unit != taken.unit {
    fail Gap { reason: "{name} doesn't hold {taken.unit} of {taken.goods}" }
  }

  WriteOff { item: entry.number, line, amount: Amount { quantity: taken.quantity, value } }
}

// Traces the item as if its write-offs were the whole stock. They have to be enough, with none
// over.
fn check_cover(item: Item, stated: [WriteOff], lines: [IncomingLine], recipes: Recipes) {
  if item.entry.source is some(name) {
    for write_off in stated {
      line = lines[write_off.line]
      if line.name != name {
        fail Gap { reason: "names {name}, but takes from another line" }
      }

      if line.goods != item.entry.goods {
        fail Gap { reason: "{name} is {line.goods}, not {item.entry.goods}" }
      }
    }
  }

  var spare = Tally()
  for write_off in stated {
    line = lines[write_off.line]
    add_up(edit spare, Need {
      goods: line.goods,
      quantity: write_off.amount.quantity,
      unit: line.unit,
    })
  }

  var tracing = Tracing.new(recipes.unpack(item.entry.need()))
  while tracing.next(recipes) is some(wanted) {
    edit available = spare.get_or_insert(wanted.ware(), 0)
    used = min(available, wanted.quantity)
    available -= used
    if used < wanted.quantity { tracing.fall_back(recipes, wanted, wanted.quantity - used) }
  }

  for ware, quantity in spare {
    if quantity > 0 {
      fail Gap { reason: "takes {quantity_text(quantity)} {ware.unit} too many of {ware.goods}" }
    }
  }
}
