import ./tests/samples { header, incoming, item, outgoing, w_line }

const sample = """
  # A comment, and then a blank line.

  H OUT-7            OUT 2027-01-08 AE-1001      By road to Muscat
  I    1 TEA-ASSAM        IN            12.5 BOX
  C MSKU1234565 40HC seal 77
  I 0002 MUG              CN 000000000000040 PCS             300.00 IN-2                3 أكواب
  """

fn complaint(text: Str) -> Text {
  _ = parse(text) catch e { return "{e.line}: {e.reason}" }
  "no complaint"
}

fn item_complaint(line: Str) -> Text { complaint(header("OUT-1", "OUT", "2027-01-08") + line) }

test "every field is read from its columns" {
  [declaration] = parse(sample.replace("\n", each("\n", "\r\n"))) else panic("there's one")
  expect declaration.number == "OUT-7" and declaration.direction is :outgoing
  expect "{declaration.date}" == "2027-01-08" and declaration.trader == "AE-1001"
  expect declaration.containers == ["C MSKU1234565 40HC seal 77"]
  expect declaration.items.map(item => item.entry) == [
    Entry {
      number: 1,
      goods: Goods { product: "TEA-ASSAM", origin: "IN" },
      quantity: 12.5,
      unit: "BOX",
      value: none,
      source: none,
    },
    Entry {
      number: 2,
      goods: Goods { product: "MUG", origin: "CN" },
      quantity: 40,
      unit: "PCS",
      value: 300,
      source: LineName { declaration: "IN-2", item: 3 },
    },
  ]
}

test "a file whose lines end in CR alone isn't taken for one long comment" {
  expect complaint(sample.replace("\n", "\r")) == "1: lines must end in LF or CR LF"
}

test "a file may be empty" { expect parse("").is_empty() }

test "lines out of place are refused" {
  expect complaint(item("1 TEA IN 1 BOX")) == "1: a header line must come first"
  expect complaint("\n" + header("A", "IN", "2027-01-08")) == "2: this declaration has no items"
  expect item_complaint("X 1") == "2: a line must begin with H, I, W, C or #"
  expect complaint(outgoing("A", "2027-01-08", ["2 TEA IN 1 BOX", "2 TEA IN 1 BOX"]))
    == "3: the item number (columns 3-6) must be higher than the one before"
}

test "a bad field is named, with its columns" {
  expect complaint(header("A", "OFF", "2027-01-08"))
    == "1: the direction (columns 20-22) must be IN or OUT"
  expect complaint(header("A", "IN", "2027-02-29"))
    == "1: the date (columns 24-33) must be a real day, as YYYY-MM-DD"
  expect item_complaint(item("0 TEA IN 1 BOX")).contains("item number (columns 3-6)")
  expect item_complaint(item("1 THÉ IN 1 BOX")).contains("product (columns 8-23) must be ASCII")
  expect item_complaint(item("1 TEA in 1 BOX")).contains("origin (columns 25-26)")
  expect item_complaint(item("1 TEA IN 0 BOX")).contains("quantity (columns 28-42)")
  expect item_complaint(item("1 TEA IN 1")).contains("unit (columns 44-49)")
  expect item_complaint(item("1 TEA IN 1 BOX 1.005")).contains("value (columns 51-65)")
  expect item_complaint(item("1 TEA IN 1 BOX - IN-1")).contains("item number (columns 84-87)")
  expect item_complaint(item("1 TEA IN 1 BOX - - 1")).contains("declaration (columns 67-82)")
  expect item_complaint("C").contains("container number (columns 3-13)")
}

test "an incoming item has a value, and names no line" {
  expect complaint(incoming("A", "2027-01-08", ["1 TEA IN 1 BOX"]))
    == "2: the value (columns 51-65) is needed on an incoming item"
  expect complaint(incoming("A", "2027-01-08", ["1 TEA IN 1 BOX 5 B 1"]))
    == "2: the incoming declaration (columns 67-82) must be blank on an incoming item"
}

test "a line that's shifted or cut short isn't misread" {
  line = item("1 TEA IN 1000 BOX 2500")
  expect item_complaint(line.replace("1000", " 1000"))
    == "2: column 43, after the quantity, must be blank"
  expect item_complaint(line[..line.size - 2])
    == "2: the value (columns 51-65) must be a number, aligned right"
}

test "a W line follows an outgoing item, and says all that it took" {
  tea = item("1 TEA IN 1 BOX")
  taken = w_line("1 TEA IN 1 BOX 5 IN-1 1")
  expect parse(header("A", "OUT", "2027-01-08") + tea + taken)[0].came_with_w_lines()
  expect item_complaint(taken) == "2: a W line must follow its item"
  expect item_complaint(item("2 TEA IN 1 BOX") + taken) == "3: a W line must follow its item"
  expect item_complaint(tea + w_line(each("1 TEA IN 1 BOX 5", "1 TEA IN 1 BOX - IN-1 1")))
    .ends_with("is needed on a W line")
  expect complaint(incoming("A", "2027-01-08", ["1 TEA IN 1 BOX 5"]) + taken)
    == "3: an incoming declaration has no W lines"
}
