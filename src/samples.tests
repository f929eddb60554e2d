// Builds declaration lines for tests, from the layout in README.md and not from the program's.

pub fn header(number: Str, direction: Str, date: Str) -> Text {
  "H {number.pad_end(16)} {direction.pad_end(3)} {date} AE-1001\n"
}

// Lays out words such as "1 TEA IN 10 BOX 50.00 IN-1 2" in their columns. A dash is a blank field.
fn laid_out(kind: Str, fields: Str) -> Text {
  widths = [4, -16, -2, 15, -6, 15, -16, 4]  // A negative width is aligned left.
  var line: Text = kind
  for at, word in fields.words().list() {
    cell = if word == "-" { "" } else { word }
    line += " "
      + if widths[at] < 0 { cell.pad_end(-widths[at]) } else { cell.pad_start(widths[at]) }
  }

  "{line.trim_end()}\n"
}

pub fn item(fields: Str) -> Text { laid_out("I", fields) }

pub fn w_line(fields: Str) -> Text { laid_out("W", fields) }

pub fn incoming(number: Str, date: Str, items: [Text]) -> Text {
  header(number, "IN", date) + items.map(fields => item(fields)).join("")
}

pub fn outgoing(number: Str, date: Str, items: [Text]) -> Text {
  header(number, "OUT", date) + items.map(fields => item(fields)).join("")
}
