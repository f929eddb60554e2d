// Builds input for tests, from the layout in README.md and not from the program's.
import time { Date }

pub fn date(text: Str) -> Date { Date.parse(text) else panic("it's a real day") }

pub fn january(day: Int) -> Date { date("2027-01-{day.zero_pad(2)}") }

pub fn header(number: Str, direction: Str, day: Str) -> Text {
  "H {number.pad_end(16)} {direction.pad_end(3)} {day} AE-1001\n"
}

// Lays out words such as "1 TEA IN 10 BOX 50.00 IN-1 2" in their columns. A dash is a blank field.
fn laid_out(kind: Str, fields: Str) -> Text {
  widths = [4, -16, -2, 15, -6, 15, -16, 4]  // A negative width is aligned left.
  var line: Text = kind
  for at, word in fields.words().list() {
    cell = if word == "-" { "" } else { word }
    line += " "
      + if widths[at] < 0 { cell.pad_end(-widths[at]) } else { cell.pad_start(widths[at]) }
  }

  "{line.trim_end()}\n"
}

pub fn item(fields: Str) -> Text { laid_out("I", fields) }

pub fn w_line(fields: Str) -> Text { laid_out("W", fields) }

pub fn incoming(number: Str, day: Str, items: [Text]) -> Text {
  header(number, "IN", day) + items.map(fields => item(fields)).join("")
}

pub fn outgoing(number: Str, day: Str, items: [Text]) -> Text {
  header(number, "OUT", day) + items.map(fields => item(fields)).join("")
}

// A declaration that an earlier run completed with these W lines. Each has an item of its own, for
// just what it takes.
pub fn filed(number: Str, day: Str, write_offs: [Text]) -> Text {
  items = write_offs.map(fields => item(fields.words().list()[..5].join(" ")) + w_line(fields))
  header(number, "OUT", day) + items.join("")
}

pub const shrinking = "pack TEA CTN = 24 BOX\nfrom 2027-02-01 pack TEA CTN = 20 BOX"

pub const pallets = "pack TEA PLT = 10 CTN\n{shrinking}"

pub const gifts = "{pallets}\nkit GIFT SET = 1 CTN TEA IN"

pub fn ten_boxes() -> Text { incoming("I1", "2027-01-05", ["1 TEA IN 10 BOX 100.00"]) }

pub fn cartons_in(day: Str = "2027-01-05") -> Text {
  incoming("I1", day, ["1 TEA IN 10 CTN 2400.00"])
}

pub fn cartons_out(number: Str, day: Str, count: Int) -> Text {
  outgoing(number, day, ["1 TEA IN {count} CTN"])
}
