// The trader's packing recipes, and the conversions that they allow.
import graph
import ./declarations { Field }
import ./goods { Gap, Need, Quantity, Thousandths, quantity_text }

// One of a product's units, such as a carton of tea.
data Pack { product: Text, unit: Text }
data Contents { quantity: Quantity, unit: Text, line: Int }

// No pack holds itself, however indirectly: `parse` refuses that.
pub type Recipes { packs: Map<Pack, Contents> = Map() }

pub data BadRecipe { line: Int, reason: Text }

pub fn Recipes.new() -> Recipes { Recipes {} }

pub fn parse(text: Str) -> Recipes {
  var recipes = Recipes {}
  for index, line in text.lines() {
    if line.is_blank() or line.starts_with("#") { continue }
    recipes.add(line.words().list(), index + 1)
  }

  recipes.check_packs()
  recipes
}

fn Recipes.add(edit self, words: [Str], line: Int) {
  if not words.all(word => goods.is_code(word)) {
    fail BadRecipe { line, reason: "a recipe must be ASCII" }
  }

  match words {
    ["pack", product, unit, "=", quantity, inner_unit] => {
      pack = Pack { product, unit }
      if @packs.has(pack) {
        fail BadRecipe { line, reason: "{unit} of {product} is defined twice" }
      }

      @packs[pack] = contents(quantity, inner_unit, line)
    }
    else => fail BadRecipe { line, reason: "expected: pack PRODUCT UNIT = QUANTITY UNIT" }
  }
}

fn contents(quantity_word: Str, unit: Str, line: Int) -> Contents {
  quantity = goods.parse_quantity(quantity_word)
    else fail BadRecipe { line, reason: "a quantity {goods.quantity_rule}" }

  // The unit may end up on a W line, where it has to fit.
  if unit.size > Field.unit.width() {
    fail BadRecipe {
      line,
      reason: "the unit {unit} is longer than {Field.unit.width()} characters",
    }
  }

  Contents { quantity, unit, line }
}

fn Recipes.check_packs(self) {
  edges = @packs.map((pack, inside) => (pack, Pack { ..pack, unit: inside.unit }))
  if graph.dependency_order(@packs.keys(), edges) is :cycle(packs) {
    pack = packs[0]
    fail BadRecipe { line: @packs[pack].line, reason: "{pack.unit} of {pack.product} holds itself" }
  }
}

// Converts to the innermost unit. Stock is counted in that one, since 5 boxes are no exact decimal
// of a carton of 24.
pub fn Recipes.unpack(self, take need: Need) -> Need {
  claim if succeeds { result.goods == (old need).goods }

  while @packs.get(Pack { product: need.goods.product, unit: need.unit }) is some(inside) {
    need.quantity = multiply(need, inside)
    need.unit = inside.unit
  }

  need
}

fn multiply(need: Need, each_holds: Contents) -> Quantity {
  // No quantity is rounded.
  claim if succeeds {
    result.units * 1000 == need.quantity.units * each_holds.quantity.units
  }

  millionths: i128 = need.quantity.units * each_holds.quantity.units
  if millionths % 1000 != 0 {
    fail unconvertible(need, each_holds, "has more than three decimals")
  }

  thousandths = Int.of(millionths / 1000) else fail unconvertible(need, each_holds, "is too large")
  Quantity.of(Thousandths.units(thousandths))
    else fail unconvertible(need, each_holds, "is too large")
}

fn unconvertible(need: Need, each_holds: Contents, fault: Str) -> Gap {
  Gap {
    reason: "{quantity_text(need.quantity)} {need.unit} of {need.goods.product}, "
      + "at {quantity_text(each_holds.quantity)} {each_holds.unit} each, {fault}",
  }
}
