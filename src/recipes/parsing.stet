// Reads recipes, a line at a time. README.md has their form.
part of recipes

pub fn parse(text: Str) -> RecipeBook {
  var listing = Listing {}
  reading.for_each_line(
    text,
    (line, number) => parse_line(edit listing, line.words().list(), number),
  )
  listing.to_book()
}

fn parse_line(edit listing: Listing, words: [Str], line: Int) {
  if not words.all(word => goods.is_code(word)) {
    fail Mistake { reason: "a recipe must be ASCII" }
  }

  if words is not ["from", ..] { return parse_recipe(edit listing, words, none, line) }
  date = Date.parse(words.get(1) else "")
    else fail Mistake { reason: "from must be followed by a real day, as YYYY-MM-DD" }
  if words is not [_, _, "pack" | "kit", ..] {
    fail Mistake { reason: "from {date} must be followed by a recipe" }
  }

  parse_recipe(edit listing, words[2..], date, line)
}

fn parse_recipe(edit listing: Listing, words: [Str], date: Date?, line: Int) {
  match words {
    ["pack", product, unit, "=", quantity, inner_unit] =>
      listing.add_pack(Pack { product, unit }, date, () => contents(quantity, inner_unit, line))
    ["kit", product, unit, "=", ..] =>
      listing.add_kit(product, date, () => kit_of(unit, words[4..], line))
    ["kit", ..] => fail Mistake { reason: kit_form }
    else => fail Mistake { reason: "expected: pack PRODUCT UNIT = QUANTITY UNIT" }
  }
}

const kit_form = "expected: kit PRODUCT UNIT = QUANTITY UNIT PRODUCT [ORIGIN] + ..."

fn kit_of(unit: Str, words: [Str], line: Int) -> Kit {
  components = words.split_where(word => word == "+").map(part => component(part, line))
  Kit { unit, components, line }
}

fn component(words: [Str], line: Int) -> Component {
  if words.size is not 3 | 4 { fail Mistake { reason: kit_form } }
  origin = words.get(3)
  if origin is some(code) and not goods.is_origin(code) {
    fail Mistake { reason: "an origin must be two capital letters" }
  }

  Component { product: words[2], origin, per_kit: contents(words[0], words[1], line) }
}

fn contents(quantity_word: Str, unit: Str, line: Int) -> Contents {
  quantity = goods.parse_quantity(quantity_word)
    else fail Mistake { reason: "a quantity {goods.quantity_rule}" }

  // The unit may end up on a W line, where it has to fit.
  if unit.size > Field.unit.width() {
    fail Mistake { reason: "the unit {unit} is longer than {Field.unit.width()} characters" }
  }

  Contents { quantity, unit, line }
}
