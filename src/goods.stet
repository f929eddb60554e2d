// The quantities, values and names that declarations, recipes and stock have in common.

// The largest quantity and value are the ones that fill a declaration's 15 columns.
pub type Thousandths = Decimal(3)
pub type Quantity = Thousandths where 0 <= it <= 99_999_999_999.999
pub type Dirhams = Decimal(2)
pub type Value = Dirhams where 0 <= it <= 999_999_999_999.99

// The largest Quantity, for claims, which count in thousandths.
pub const max_thousandths = 99_999_999_999_999

pub type ItemNumber = Int where 1 <= it <= 9999

// Goods can stand in for each other only if both the product and the origin are the same.
pub data Goods { product: Text, origin: Text }

pub Goods is Shown {
  fn text(self) -> Text { "{@product} from {@origin}" }
}

// Goods in one unit, whose quantities can be added up.
pub data Ware { goods: Goods, unit: Text }

// A quantity of goods that has to be accounted for.
pub data Need { goods: Goods, quantity: Quantity, unit: Text }

pub fn Need.ware(self) -> Ware { Ware { goods: @goods, unit: @unit } }

// A need as claims see it, in thousandths and with no limit.
pub spec data Lot { ware: Ware, count: Int }

pub spec fn Need.lot(self) -> Lot { Lot { ware: @ware(), count: @quantity.units } }

pub spec fn Lot.count_of(self, ware: Ware) -> Int {
  if @ware == ware { @count } else { 0 }
}

pub spec fn total(lots: [Lot], ware: Ware) -> Int { lots.sum(lot => lot.count_of(ware)) }

// Why a need can't be converted or covered. `reason` puts the cause in words, with its figures.
pub data Gap { cause: Cause, reason: Text }

pub type Cause =
  | too_little(Lack)
  | wrong_line  // The line that an item names isn't there, hasn't arrived or holds something else.
  | conversion  // A quantity is inexact or too large, or goods are in a unit that doesn't convert.

// What there's too little of: some goods, or what's on the line at a position in the stock.
pub type Lack = goods(Goods) | line(Size)

pub type Tally = Map<Ware, Quantity>

pub spec fn tallied(tally: Tally, ware: Ware) -> Int { (tally.get(ware) else 0).units }

pub fn add_up(edit tally: Tally, need: Need) {
  claim succeeds == (tallied(old tally, need.ware()) + need.quantity.units <= max_thousandths)
  claim if succeeds {
    every ware: Ware {
      tallied(tally, ware) == tallied(old tally, ware) + need.lot().count_of(ware)
    }
  }

  edit sum = tally.get_or_insert(need.ware(), 0)
  sum = Quantity.of(sum + need.quantity)
    else fail Gap { cause: :conversion, reason: "the quantity of {need.goods} is too large" }
}

// Names an item of an incoming declaration.
pub data LineName { declaration: Text, item: ItemNumber }

pub LineName is Shown {
  fn text(self) -> Text { "{@declaration} item {@item}" }
}

// A code, such as a product's or a unit's, is one word of printable ASCII.
pub fn is_code(word: [u8]) -> Bool { not word.is_empty() and word.all(byte => byte is '!'..='~') }

pub fn is_origin(word: [u8]) -> Bool { word.size == 2 and word.all(byte => byte is 'A'..='Z') }

// Decimal.read also takes signs and exponents, which on a declaration could only be slips.
fn is_plain_number(text: Str) -> Bool { text.bytes.all(byte => byte is '0'..='9' | '.') }

pub const quantity_rule = "must be from 0.001 to 99999999999.999, to three decimals"

// Returns none for zero too, since no line or recipe is for nothing.
pub fn parse_quantity(text: Str) -> Quantity? {
  if not is_plain_number(text) { return none }
  number = try Thousandths.read(text)
  if number == 0 { none } else { Quantity.of(number) }
}

pub fn parse_value(text: Str) -> Value? {
  if not is_plain_number(text) { return none }
  Value.of(try Dirhams.read(text))
}

pub fn quantity_text(quantity: Thousandths) -> Text { quantity.text().without_trailing_zeros() }

test "numbers are read exactly, or not at all" {
  expect parse_quantity("12.5") == 12.5 and parse_quantity("0012") == 12
  expect parse_quantity("99999999999.999") == 99_999_999_999.999
  expect parse_quantity(each("", ".", "0", "-1", "1e3", "1,000", "1.0005", "100000000000")) is none
  expect parse_value("0") == 0 and parse_value("19.99") == 19.99
  expect parse_value(each("", "+1", "1.005", "1.2.3", "1000000000000")) is none
}

test "max_thousandths is the largest quantity" {
  expect Quantity.of(Thousandths.units(max_thousandths)) is not none
  expect Quantity.of(Thousandths.units(max_thousandths + 1)) is none
}

expect quantity_text(120) == "120" and quantity_text(0.25) == "0.25" and quantity_text(0) == "0"
