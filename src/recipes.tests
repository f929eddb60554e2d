import ./tests/samples { date }
import ./tracing { Tracing }

const packs = """
  # Recipes may come in any order.
  pack TEA BOX = 0.25 KG
  pack TEA CTN = 24 BOX

  pack MUG CTN = 6 PCS
  """

fn need(quantity: Quantity, unit: Str, product: Str, origin: Str = "IN") -> Need {
  Need { goods: Goods { product, origin }, quantity, unit }
}

const some_day = date("2027-01-01")

fn complaint(text: Str) -> Text {
  _ = parse(text) catch e { return "{e.line}: {e.reason}" }
  "no complaint"
}

test "a pack converts to its product's innermost unit" {
  book = parse(packs)
  recipes = book.on(some_day)
  expect recipes.unpack(need(2.5, "CTN", "TEA")) == need(15, "KG", "TEA")
  expect recipes.unpack(need(2.5, "CTN", "MUG")) == need(15, "PCS", "MUG")
  expect recipes.unpack(need(2.5, "BOX", "MUG")) == need(2.5, "BOX", "MUG")
}

test "a conversion is exact or refused" {
  book = parse(packs + "\npack SAND SHIP = 99999999999 KG")
  recipes = book.on(some_day)
  expect recipes.unpack(need(0.001, "BOX", "TEA")) fails Gap {
    reason: "0.001 BOX of TEA, at 0.25 KG each, has more than three decimals",
    cause: :conversion,
  }

  expect recipes.unpack(need(2, "SHIP", "SAND")) fails Gap {
    reason: "2 SHIP of SAND, at 99999999999 KG each, is too large",
    cause: :conversion,
  }

  expect recipes.unpack(need(99_999_999_999, "SHIP", "SAND")) fails Gap { .. }
}

test "a bad pack is reported with its line" {
  expect complaint("\npack TEA CTN 24 BOX").starts_with("2: expected: pack PRODUCT UNIT = QUANTITY")
  expect complaint("pack TEA CTN = 0 BOX").starts_with("1: a quantity must be from 0.001")
  expect complaint("pack THÉ CTN = 2 BOX") == "1: a recipe must be ASCII"
  expect complaint("pack TEA CTN = 2 SACHETS") == "1: the unit SACHETS is longer than 6 characters"
  expect complaint(packs + "\npack TEA CTN = 12 BOX") == "6: CTN of TEA is defined twice"
  expect complaint("pack TEA BOX = 1 BOX") == "1: BOX of TEA holds itself"
  expect complaint(packs + "\npack TEA KG = 4 BOX").ends_with("of TEA holds itself")
}

test "a recipe that's given twice is reported before a fault in what it holds" {
  expect complaint("pack T C = 1 B\npack T C = 0 B") == "2: C of T is defined twice"
  expect complaint("kit K PCS = 1 PCS A\nkit K PCS = 1") == "2: kit K is defined twice"
}

test "each pack has the size of the day, in whatever order the lines are" {
  book = parse("""
    from 2027-03-01 pack TEA CTN = 12 BOX
    from 2027-02-15 pack TEA BOX = 0.5 KG
    from 2027-02-01 pack TEA CTN = 20 BOX
    {packs}
    """)
  days = ["2027-01-31", "2027-02-01", "2027-02-15", "2027-02-28", "2027-03-01", "9999-12-31"]
  expect days.map(day => book.on(date(day)).unpack(need(1, "CTN", "TEA")).quantity)
    == [6, 5, 10, 10, 6, 6]
}

test "from needs a real day and then a recipe" {
  no_day = each("from", "from pack T C = 1 B", "from 2027-02-29 pack T C = 1 B", "from 2027-2-1")
  expect complaint(no_day) == "1: from must be followed by a real day, as YYYY-MM-DD"
  expect complaint("from 2027-02-01" + each("", " # soon", " from 2027-03-01 pack T C = 1 B"))
    == "1: from 2027-02-01 must be followed by a recipe"
  expect complaint("from 2027-02-01 pack T C").starts_with("1: expected: pack PRODUCT UNIT")
}

test "a pack's recipes have their own dates and one unit, and one of them is undated" {
  dated = "from 2027-02-01 pack TEA CTN = 20 BOX"
  expect complaint("{packs}\n{dated}\n{dated}") == "7: CTN of TEA is defined twice from 2027-02-01"
  expect complaint("pack TEA BOX = 1 KG\n{dated}") == "2: CTN of TEA needs an undated recipe too"
  expect complaint("{dated}\npack TEA CTN = 4 TRAY")
    == "2: CTN of TEA must hold the same unit as on line 1, which is BOX"

  // Even the first day of all isn't the same as no date.
  expect complaint("{packs}\nfrom 0000-01-01 pack TEA CTN = 20 BOX") == "no complaint"
}

test "a file whose lines end in CR alone isn't taken for one long comment" {
  expect complaint("# recipes\rpack TEA CTN = 24 BOX\r") == "1: lines must end in LF or CR LF"
  expect complaint("pack MUG CTN = 6 PCS\n# tea\rpack TEA CTN = 24 BOX\n")
    == "2: lines must end in LF or CR LF"
  expect parse(packs.replace("\n", "\r\n")).on(some_day).unpack(need(1, "CTN", "TEA"))
    == need(6, "KG", "TEA")
}

const kits = """
  kit HAMPER PCS = 2 SET GIFT + 1 CTN MUG CN
  kit GIFT SET = 2 BOX TEA + 1 PCS MUG CN
  """

// Returns what a trace asks for, when the only kits in stock are this many GIFT sets.
fn traced(book: RecipeBook, wanted: Need, ready_made: Quantity = 0) -> List<Need> {
  recipes = book.on(some_day)
  var asked = List<Need>(), tracing = Tracing.new(wanted)
  while tracing.next(recipes) is some(next) {
    asked.push(next)
    supplied = if next.goods.product == "GIFT" { min(next.quantity, ready_made) } else { 0 }
    if recipes.is_kit(next.goods.product) {
      tracing.fall_back(recipes, next, next.quantity - supplied)
    }
  }

  asked
}

test "a kit is traced through inner kits and packs, and each component is asked for once" {
  expect traced(parse(packs + "\n" + kits), need(3, "PCS", "HAMPER", "LK"), ready_made: 1) == [
    need(3, "PCS", "HAMPER", "LK"),
    need(6, "SET", "GIFT", "LK"),
    need(23, "PCS", "MUG", "CN"),
    need(2.5, "KG", "TEA", "LK"),
  ]
}

test "kits that share inner kits don't multiply the work" {
  var text = ""
  for level in 0..60 {
    for name in ["A", "B"] {
      text.add("kit {name}{level} PCS = 0.5 PCS A{level + 1} + 0.5 PCS B{level + 1}\n")
    }
  }

  expect traced(parse(text), need(2, "PCS", "A0")).last() == need(1, "PCS", "B60")
}

test "a kit that can't be traced exactly is refused" {
  expect traced(parse(kits), need(1, "KG", "GIFT")) fails Gap {
    reason: "kit GIFT is made by the SET, which no recipe converts to or from KG",
    cause: :conversion,
  }

  expect traced(
    parse("kit K PCS = 1 PCS A + 1 PCS A"),
    need(60_000_000_000, "PCS", "K"),
  ) fails Gap { reason: "the quantity of A from IN is too large", cause: :conversion }
}

test "a bad kit is reported with its line" {
  bad_form = each("kit K", "kit K PCS =", "kit K PCS = 1 PCS A +", "kit K PCS = 1 PCS A 1 PCS B")
  expect complaint(bad_form) == "1: {kit_form}"
  expect complaint("kit K PCS = 1 PCS A China") == "1: an origin must be two capital letters"
  expect complaint(kits + "\nkit GIFT SET = 1 PCS A") == "3: kit GIFT is defined twice"
  expect complaint("kit K PCS = 1 PCS K") == "1: kit K contains itself"
  expect complaint(kits + "\nkit MUG PCS = 1 PCS HAMPER").ends_with("contains itself")
  expect complaint(kits + "\npack GIFT SET = 2 PCS")
    == "2: SET of GIFT is a pack, so give the recipe for the unit inside it"
}

test "a kit's recipes have their own dates and one unit" {
  dated = "from 2027-02-01 kit GIFT SET = 1 PCS A"
  expect complaint("{dated}\n{kits}\n{dated}") == "4: kit GIFT is defined twice from 2027-02-01"
  expect complaint("{kits}\n{dated.replace("SET", "BAG")}")
    == "3: kit GIFT must be for the same unit as on line 2, which is SET"
  expect complaint("pack GIFT SET = 2 PCS\n{dated}").starts_with("2: SET of GIFT is a pack")
  expect complaint("from 2027-02-01 kit K") == "1: {kit_form}"
}

test "a kit can't contain itself, even through recipes that never hold on the same day" {
  expect complaint("kit K PCS = 1 PCS A\nfrom 2027-02-01 kit K PCS = 1 PCS K")
    == "2: kit K contains itself"
  expect complaint("""
    from 2027-02-01 kit A PCS = 1 PCS X
    kit A PCS = 1 PCS B
    from 2027-03-01 kit B PCS = 1 PCS A
    """)
    == "2: kit A contains itself"
}

test "a kit's level follows the recipes of the day, at any depth" {
  book = parse("""
    {kits}
    from 2027-02-01 kit TEA BOX = 0.25 KG LEAF
    from 2027-03-01 kit GIFT SET = 1 PCS MUG
    from 2027-04-01 kit HAMPER PCS = 1 PCS MUG
    """)
  days = ["2027-01-31", "2027-02-01", "2027-03-01", "2027-04-01"]
  expect days.map(day => book.on(date(day)).level("HAMPER")) == [2, 3, 2, 1]
  expect days.map(day => book.on(date(day)).level("TEA")) == [0, 1, 1, 1]
}
