import ./goods { Goods }

const packs = """
  # Recipes may come in any order.
  pack TEA BOX = 0.25 KG
  pack TEA CTN = 24 BOX

  pack MUG CTN = 6 PCS
  """

fn need(quantity: Quantity, unit: Str, product: Str, origin: Str = "IN") -> Need {
  Need { goods: Goods { product, origin }, quantity, unit }
}

fn complaint(text: Str) -> Text {
  _ = parse(text) catch e { return "{e.line}: {e.reason}" }
  "no complaint"
}

test "a pack converts to its product's innermost unit" {
  recipes = parse(packs)
  expect recipes.unpack(need(2.5, "CTN", "TEA")) == need(15, "KG", "TEA")
  expect recipes.unpack(need(2.5, "CTN", "MUG")) == need(15, "PCS", "MUG")
  expect recipes.unpack(need(2.5, "BOX", "MUG")) == need(2.5, "BOX", "MUG")
}

test "a conversion is exact or refused" {
  recipes = parse(packs + "\npack SAND SHIP = 99999999999 KG")
  expect recipes.unpack(need(0.001, "BOX", "TEA")) fails Gap {
    reason: "0.001 BOX of TEA, at 0.25 KG each, has more than three decimals",
  }

  expect recipes.unpack(need(2, "SHIP", "SAND")) fails Gap {
    reason: "2 SHIP of SAND, at 99999999999 KG each, is too large",
  }

  expect recipes.unpack(need(99_999_999_999, "SHIP", "SAND")) fails Gap { .. }
}

test "a bad pack is reported with its line" {
  expect complaint("\npack TEA CTN 24 BOX").starts_with("2: expected: pack PRODUCT UNIT = QUANTITY")
  expect complaint("pack TEA CTN = 0 BOX").starts_with("1: a quantity must be from 0.001")
  expect complaint("pack THÉ CTN = 2 BOX") == "1: a recipe must be ASCII"
  expect complaint("pack TEA CTN = 2 SACHETS") == "1: the unit SACHETS is longer than 6 characters"
  expect complaint(packs + "\npack TEA CTN = 12 BOX") == "6: CTN of TEA is defined twice"
  expect complaint("pack TEA BOX = 1 BOX") == "1: BOX of TEA holds itself"
  expect complaint(packs + "\npack TEA KG = 4 BOX").ends_with("of TEA holds itself")
}
