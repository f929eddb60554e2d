// Reads the fixed-width declarations. README.md has the layout.
import time
import ./goods { Goods, ItemNumber, LineName, Need, Quantity, Value }
import ./reading { BadLine, Mistake }

pub type Direction = incoming | outgoing

// `header`, `containers` and the `text` of each item and W line are kept as they were written, so
// that the desk gets back its own lines.
pub type Declaration {
  pub readonly number: Text,
  pub readonly direction: Direction,
  pub readonly date: time.Date,
  pub readonly trader: Text,
  pub readonly header: Text,
  pub readonly items: List<Item> = [],
  pub readonly containers: List<Text> = [],
}
  // A write-off refers to its item by number, so no two items share one.
  claim every later, item in @items {
    every at in 0..later { @items[at].entry.number < item.entry.number }
  }
  claim @direction is :outgoing or not @came_with_w_lines()

// Declarations go in this order. The number breaks ties, so that the order of the files makes no
// difference.
pub fn Declaration.turn(self) -> (time.Date, Str) { (@date, @number[..]) }

// Whether an earlier run completed it. One that this run completes has write-offs in the stock, but
// didn't come with them.
pub fn Declaration.came_with_w_lines(self) -> Bool {
  // The claims on W lines rely on this to say which declarations have some.
  claim result == (@items.sum(item => item.write_offs.size) > 0)

  @items.any(item => not item.write_offs.is_empty())
}

pub data Item { entry: Entry, text: Text, write_offs: List<WLine> = [] }

pub data WLine { entry: Entry, text: Text }

// The fields of an item line, or of a W line, which has the same columns.
pub data Entry {
  number: ItemNumber,
  goods: Goods,
  quantity: Quantity,
  unit: Text,
  value: Value?,
  source: LineName?,
}

pub fn Entry.need(self) -> Need { Need { goods: @goods, quantity: @quantity, unit: @unit } }

// Columns count from 1, and the one after each field is blank.
pub table Field | label: Str             | first: Size | last: Size {
  kind          | "kind of line"         | 1           | 1
  number        | "declaration number"   | 3           | 18
  direction     | "direction"            | 20          | 22
  date          | "date"                 | 24          | 33
  trader        | "trader's code"        | 35          | 46
  item          | "item number"          | 3           | 6
  product       | "product"              | 8           | 23
  origin        | "origin"               | 25          | 26
  quantity      | "quantity"             | 28          | 42
  unit          | "unit"                 | 44          | 49
  value         | "value"                | 51          | 65
  source        | "incoming declaration" | 67          | 82
  source_item   | "incoming item number" | 84          | 87
  container     | "container number"     | 3           | 13
}

pub fn Field.width(self) -> Int { @last - @first + 1 }

fn Field.mistake(self, rule: Str) -> Mistake {
  Mistake { reason: "the {@label} (columns {@first}-{@last}) {rule}" }
}

// Returns what's in the field, without the blanks after it.
fn Field.cut_from(self, line: Str) -> Str {
  from line

  if line.get(@last) is some(byte) and byte != ' ' {
    fail Mistake { reason: "column {@last + 1}, after the {@label}, must be blank" }
  }

  cell = line.slice(min(@first - 1, line.size), min(@last, line.size))
    else fail @mistake("must be ASCII")
  if not cell.is_ascii() { fail @mistake("must be ASCII") }
  cell.trim_end()
}

fn Field.is_blank(self, line: Str) -> Bool { @cut_from(line).is_empty() }

fn Field.code(self, line: Str) -> Text {
  word = @cut_from(line)
  if not goods.is_code(word) { fail @mistake("must be one word, aligned left") }
  word
}

// A number has to reach its last column. Otherwise a line that was cut short or shifted could turn
// 1000 into 10.
fn Field.digits(self, line: Str) -> Str {
  from line

  cell = @cut_from(line)
  if cell.size != @width() { fail @mistake("must be a number, aligned right") }
  cell.trim_start()
}

fn Field.item_number(self, line: Str) -> ItemNumber {
  number = @digits(line).parse_digits(10) else fail @mistake("must be from 1 to 9999")
  ItemNumber.of(number) else fail @mistake("must be from 1 to 9999")
}

fn parse_header(line: Str) -> Declaration {
  number = Field.number.code(line)
  direction: Direction = match Field.direction.cut_from(line) {
    "IN" => :incoming
    "OUT" => :outgoing
    else => fail Field.direction.mistake("must be IN or OUT")
  }

  date = time.Date.parse(Field.date.cut_from(line))
    else fail Field.date.mistake("must be a real day, as YYYY-MM-DD")
  Declaration { number, direction, date, trader: Field.trader.code(line), header: line }
}

fn parse_entry(line: Str) -> Entry {
  number = Field.item.item_number(line)
  product = Field.product.code(line)
  origin = Field.origin.cut_from(line)
  if not goods.is_origin(origin) { fail Field.origin.mistake("must be two capital letters") }
  quantity = goods.parse_quantity(Field.quantity.digits(line))
    else fail Field.quantity.mistake(goods.quantity_rule)
  unit = Field.unit.code(line)
  Entry {
    number,
    goods: Goods { product, origin },
    quantity,
    unit,
    value: parse_value(line),
    source: parse_source(line),
  }
}

fn parse_value(line: Str) -> Value? {
  if Field.value.is_blank(line) { return none }
  value = goods.parse_value(Field.value.digits(line))
    else fail Field.value.mistake("must be from 0 to 999999999999.99, to two decimals")
  value
}

fn parse_source(line: Str) -> LineName? {
  if Field.source.is_blank(line) and Field.source_item.is_blank(line) { return none }
  LineName { declaration: Field.source.code(line), item: Field.source_item.item_number(line) }
}

fn Declaration.add_item(edit self, line: Str) {
  entry = parse_entry(line)
  if @items.last() is some(previous) and previous.entry.number >= entry.number {
    fail Field.item.mistake("must be higher than the one before")
  }

  if @direction is :incoming {
    if entry.value is none { fail Field.value.mistake("is needed on an incoming item") }
    if entry.source is not none {
      fail Field.source.mistake("must be blank on an incoming item")
    }
  }

  @items.push(Item { entry, text: line })
}

fn Declaration.add_write_off(edit self, line: Str) {
  if @direction is :incoming {
    fail Mistake { reason: "an incoming declaration has no W lines" }
  }

  entry = parse_entry(line)
  if entry.value is none { fail Field.value.mistake("is needed on a W line") }
  if entry.source is none { fail Field.source.mistake("is needed on a W line") }
  edit item = @items.last() else fail Mistake { reason: "a W line must follow its item" }
  if item.entry.number != entry.number { fail Mistake { reason: "a W line must follow its item" } }
  item.write_offs.push(WLine { entry, text: line })
}

fn Declaration.add_container(edit self, line: Str) {
  _ = Field.container.code(line)
  @containers.push(line)
}

fn add_line(edit declarations: List<Declaration>, line: Str) {
  kind = Field.kind.cut_from(line)
  if kind == "H" { return declarations.push(parse_header(line)) }
  edit current = declarations.last() else fail Mistake { reason: "a header line must come first" }
  match kind {
    "I" => current.add_item(line)
    "W" => current.add_write_off(line)
    "C" => current.add_container(line)
    else => fail Mistake { reason: "a line must begin with H, I, W, C or #" }
  }
}

pub fn parse(text: Str) -> List<Declaration> {
  var declarations = List<Declaration>(), header_lines = List<Int>()
  reading.for_each_line(text, (line, number) => {
    add_line(edit declarations, line)
    if line.starts_with("H") { header_lines.push(number) }
  })

  if declarations.find_where(declaration => declaration.items.is_empty()) is some(at) {
    fail BadLine { line: header_lines[at], reason: "this declaration has no items" }
  }

  declarations
}
