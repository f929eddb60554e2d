// Writes declarations back in the layout that they came in.
import ./declarations { Declaration, Field, Item }
import ./goods { quantity_text }
import ./settling { Refused }
import ./stock { IncomingLine, Stock, WriteOff }

// Each item is followed by a W line for each incoming line that it's written off against.
pub fn completed(stock: Stock) -> Text {
  claim result.is_empty() or result.ends_with("\n")  // The next run won't call it cut short.

  var out = ""
  for done in stock.completed {
    by_item = done.write_offs.group_by(write_off => write_off.item)
    add_declaration(edit out, done.declaration, item => {
      // An earlier run's lines may have been filed, so they aren't restated in today's units.
      if not item.write_offs.is_empty() {
        return item.write_offs.map(each => "{each.text}\n").join("")
      }

      write_offs = by_item.get(item.entry.number)
        else panic("every item of a completed declaration is covered")
      write_offs.map(write_off => write_off_line(write_off, stock.lines[write_off.line])).join("")
    })
  }

  out
}

// The reasons are comments, so the file can be corrected and given again.
pub fn refused(refusals: [Refused]) -> Text {
  claim result.is_empty() or result.ends_with("\n")

  var out = ""
  for refusal in refusals {
    for reason in refusal.reasons { out.add("# {reason}\n") }
    add_declaration(edit out, refusal.declaration, _ => "")
  }

  out
}

pub fn later(left_for_later: [Declaration]) -> Text {
  claim result.is_empty() or result.ends_with("\n")

  var out = ""
  for declaration in left_for_later { add_declaration(edit out, declaration, _ => "") }
  out
}

fn add_declaration(edit out: Text, declaration: Declaration, after_item: fn(Item) -> Text) {
  out.add("{declaration.header}\n")
  for item in declaration.items { out.add("{item.text}\n{after_item(item)}") }
  for container in declaration.containers { out.add("{container}\n") }
}

fn write_off_line(write_off: WriteOff, source: IncomingLine) -> Text {
  cells: List<Text> = [
    "W",
    "{write_off.item}".pad_start(Field.item.width()),
    source.goods.product.pad_end(Field.product.width()),
    source.goods.origin,
    quantity_text(write_off.amount.quantity).pad_start(Field.quantity.width()),
    source.unit.pad_end(Field.unit.width()),
    write_off.amount.value.text().pad_start(Field.value.width()),
    source.name.declaration.pad_end(Field.source.width()),
    "{source.name.item}".pad_start(Field.source_item.width()),
  ]
  cells.join(" ") + "\n"
}
