// The trader's packing recipes, and the conversions that they allow.
part proofs/recipes

import graph
import time { Date }
import ./declarations { Field }
import ./goods { Gap, Goods, Lot, Need, Quantity, Thousandths, Ware, quantity_text, total }
import ./timeline { Timeline }

// One of a product's units, such as a carton of tea.
data Pack { product: Text, unit: Text }
data Contents { quantity: Quantity, unit: Text, line: Int }

// With no origin, a component has the same one as its kit.
data Component { product: Text, origin: Text?, per_kit: Contents }

// A kit's level is higher than that of any of its components. Other products are at level 0.
data Kit { unit: Text, components: List<Component>, line: Int, level: Int = 1 }

// The recipes as they're read, before they've been checked against each other. Each pack's are kept
// by their dates, in the order of their lines.
type Listing { packs: Map<Pack, Map<Date?, Contents>> = Map(), kits: Map<Text, Kit> = Map() }

// The recipes of all dates. No pack or kit holds itself, however indirectly, since ranks and levels
// fall on the way in.
pub type RecipeBook {
  packs: Map<Pack, Timeline<Contents>> = Map(),
  ranks: Map<Pack, Size> = Map(),
  kits: Map<Text, Kit> = Map(),
} where packs_nest(packs, ranks) and kits_nest(kits)

// The recipes that hold on one day.
pub data Recipes { book: read RecipeBook, day: Date }

// A pack also holds the same unit on every day.
fn packs_nest(packs: Map<Pack, Timeline<Contents>>, ranks: Map<Pack, Size>) -> Bool {
  every pack, sizes in packs {
    (ranks.get(Pack { ..pack, unit: sizes.first.unit }) else 0) < (ranks.get(pack) else 0)
      and sizes.changes.all(change => change.value.unit == sizes.first.unit)
  }
}

fn kits_nest(kits: Map<Text, Kit>) -> Bool {
  every _, kit in kits {
    kit.components.all(part => (kits.get(part.product)?.level else 0) < kit.level)
  }
}

pub data BadRecipe { line: Int, reason: Text }

pub fn RecipeBook.new() -> RecipeBook { RecipeBook {} }

pub fn RecipeBook.on(self, day: Date) -> Recipes { Recipes { book: self, day } }

pub fn parse(text: Str) -> RecipeBook {
  var listing = Listing {}
  for index, line in text.lines() {
    // Otherwise a comment would hide all the recipes that follow it.
    if line.has('\r') {
      fail BadRecipe { line: index + 1, reason: "lines must end in LF or CR LF" }
    }

    if line.is_blank() or line.starts_with("#") { continue }
    listing.add(line.words().list(), index + 1)
  }

  packs = listing.pack_timelines()
  ranks = rank_packs(packs)
  listing.check_kit_units()
  listing.set_levels()
  RecipeBook { packs, ranks, kits: listing.kits }
}

fn Listing.add(edit self, words: [Str], line: Int) {
  if not words.all(word => goods.is_code(word)) {
    fail BadRecipe { line, reason: "a recipe must be ASCII" }
  }

  if words is not ["from", ..] { return @add_recipe(words, none, line) }
  date = Date.parse(words.get(1) else "")
    else fail BadRecipe { line, reason: "from must be followed by a real day, as YYYY-MM-DD" }
  if words is not [_, _, "pack", ..] {
    fail BadRecipe { line, reason: "from {date} must be followed by a recipe" }
  }

  @add_recipe(words[2..], date, line)
}

fn Listing.add_recipe(edit self, words: [Str], date: Date?, line: Int) {
  twice = if date is some(day) { "defined twice from {day}" } else { "defined twice" }
  match words {
    ["pack", product, unit, "=", quantity, inner_unit] => {
      edit sizes = @packs.get_or_insert(Pack { product, unit }, Map())
      if sizes.has(date) {
        fail BadRecipe { line, reason: "{unit} of {product} is {twice}" }
      }

      sizes[date] = contents(quantity, inner_unit, line)
      first = sizes.value_at(0)
      if first.unit != inner_unit {
        fail BadRecipe {
          line,
          reason: "{unit} of {product} must hold the same unit as on line {first.line}, "
            + "which is {first.unit}",
        }
      }
    }
    ["kit", product, unit, "=", ..] => {
      if @kits.has(product) {
        fail BadRecipe { line, reason: "kit {product} is defined twice" }
      }

      components = words[4..].split_where(word => word == "+").map(part => component(part, line))
      @kits[product] = Kit { unit, components, line }
    }
    ["kit", ..] => fail BadRecipe { line, reason: kit_form }
    else => fail BadRecipe { line, reason: "expected: pack PRODUCT UNIT = QUANTITY UNIT" }
  }
}

const kit_form = "expected: kit PRODUCT UNIT = QUANTITY UNIT PRODUCT [ORIGIN] + ..."

fn component(words: [Str], line: Int) -> Component {
  if words.size is not 3 | 4 { fail BadRecipe { line, reason: kit_form } }
  origin = words.get(3)
  if origin is some(code) and not goods.is_origin(code) {
    fail BadRecipe { line, reason: "an origin must be two capital letters" }
  }

  Component { product: words[2], origin, per_kit: contents(words[0], words[1], line) }
}

fn contents(quantity_word: Str, unit: Str, line: Int) -> Contents {
  quantity = goods.parse_quantity(quantity_word)
    else fail BadRecipe { line, reason: "a quantity {goods.quantity_rule}" }

  // The unit may end up on a W line, where it has to fit.
  if unit.size > Field.unit.width() {
    fail BadRecipe {
      line,
      reason: "the unit {unit} is longer than {Field.unit.width()} characters",
    }
  }

  Contents { quantity, unit, line }
}

fn dated_only<T: Copy + Owned>(recipes: Map<Date?, T>) -> Map<Date, T> {
  var dated = Map<Date, T>()
  for date, recipe in recipes {
    if date is some(day) { dated[day] = recipe }
  }

  dated
}

fn Listing.pack_timelines(self) -> Map<Pack, Timeline<Contents>> {
  var timelines = Map<Pack, Timeline<Contents>>()
  for pack, sizes in @packs {
    undated = sizes.get(none) else fail BadRecipe {
      line: sizes.value_at(0).line,
      reason: "{pack.unit} of {pack.product} needs an undated recipe too",
    }

    timelines[pack] = Timeline.new(undated, dated_only(sizes))
  }

  timelines
}

fn rank_packs(timelines: Map<Pack, Timeline<Contents>>) -> Map<Pack, Size> {
  edges = timelines.map((pack, sizes) => (pack, Pack { ..pack, unit: sizes.first.unit }))
  var ranks = Map<Pack, Size>()
  match graph.dependency_order(timelines.keys(), edges) {
    :cycle(packs) => {
      pack = packs[0]
      fail BadRecipe {
        line: timelines[pack].first.line,
        reason: "{pack.unit} of {pack.product} holds itself",
      }
    }
    :sorted(packs) => for at, pack in packs { ranks[pack] = at + 1 }
  }

  ranks
}

// Kits are traced after they're unpacked, so a recipe for an outer pack would never apply.
fn Listing.check_kit_units(self) {
  for product, kit in @kits {
    if @packs.has(Pack { product, unit: kit.unit }) {
      fail BadRecipe {
        line: kit.line,
        reason: "{kit.unit} of {product} is a pack, so give the recipe for the unit inside it",
      }
    }
  }
}

fn Listing.set_levels(edit self) {
  var edges = List<(Text, Text)>()
  for product, kit in @kits {
    for part in kit.components {
      if @kits.has(part.product) { edges.push((product, part.product)) }
    }
  }

  match graph.dependency_order(@kits.keys(), edges) {
    :cycle(products) => {
      fail BadRecipe { line: @kits[products[0]].line, reason: "kit {products[0]} contains itself" }
    }
    :sorted(products) => for product in products {
      highest = @kits[product].components.map(part => @kits.get(part.product)?.level else 0).max()
      @kits[product].level = 1 + (highest else panic("a kit has at least one component"))
    }
  }
}

fn Recipes.inside(self, pack: Pack) -> read Contents? {
  from self

  (try @book.packs.get(pack)).on(@day)
}

pub fn Recipes.is_kit(self, product: Str) -> Bool { @book.kits.has(product) }

pub fn Recipes.level(self, product: Str) -> Int { @book.kits.get(product)?.level else 0 }

// Says that multiplying these thousandths gives a quantity, with nothing to round.
spec fn is_exact(thousandths: Int, each_holds: Contents) -> Bool {
  thousandths * each_holds.quantity.units % 1000 == 0
    and times(thousandths, each_holds) <= 99_999_999_999_999
}

spec fn times(thousandths: Int, each_holds: Contents) -> Int {
  thousandths * each_holds.quantity.units / 1000
}

// The unit that's reached by opening one pack after another.
pub spec fn Recipes.inner_unit(self, product: Text, unit: Text) -> Text {
  decreases @book.ranks.get(Pack { product, unit }) else 0
  claim result.size <= max(unit.size, Size.max_items())

  inside = @inside(Pack { product, unit }) else return unit
  @inner_unit(product, inside.unit)
}

// How many thousandths of the inner unit there are in these thousandths of a unit.
pub spec fn Recipes.inner_count(self, product: Text, unit: Text, thousandths: Int) -> Int {
  decreases @book.ranks.get(Pack { product, unit }) else 0

  inside = @inside(Pack { product, unit }) else return thousandths
  @inner_count(product, inside.unit, times(thousandths, inside))
}

pub spec fn Recipes.opens_exactly(self, product: Text, unit: Text, thousandths: Int) -> Bool {
  decreases @book.ranks.get(Pack { product, unit }) else 0

  inside = @inside(Pack { product, unit }) else return true
  is_exact(thousandths, inside) and @opens_exactly(product, inside.unit, times(thousandths, inside))
}

pub spec fn Recipes.unpacked(self, goods: Goods, unit: Text, thousandths: Int) -> Lot {
  Lot {
    ware: Ware { goods, unit: @inner_unit(goods.product, unit) },
    count: @inner_count(goods.product, unit, thousandths),
  }
}

// Converts to the innermost unit. Stock is counted in that one, since 5 boxes are no exact decimal
// of a carton of 24.
pub fn Recipes.unpack(self, take need: Need) -> Need {
  spec product = (old need).goods.product
  spec unit = (old need).unit
  spec thousandths = (old need).quantity.units
  claim succeeds == @opens_exactly(product, unit, thousandths)
  claim if succeeds {
    result.goods == (old need).goods
      and result.unit == @inner_unit(product, unit)
      and result.quantity.units == @inner_count(product, unit, thousandths)
  }

  claim if fails gap { gap.cause is :conversion }

  // What comes out is no pack.
  claim if succeeds { not @book.packs.has(Pack { product, unit: result.unit }) }
  claim terminates

  while @inside(Pack { product: need.goods.product, unit: need.unit }) is some(inside) {
    decreases @book.ranks.get(Pack { product, unit: need.unit }) else 0
    invariant need.goods == (old need).goods
    invariant @inner_unit(product, need.unit) == @inner_unit(product, unit)
    invariant @inner_count(product, need.unit, need.quantity.units)
      == @inner_count(product, unit, thousandths)
    invariant @opens_exactly(product, need.unit, need.quantity.units)
      == @opens_exactly(product, unit, thousandths)

    need.quantity = multiply(need, inside)
    need.unit = inside.unit
  }

  need
}

// What some kits take of one component, unpacked.
spec fn Recipes.part_of(self, kits: Lot, part: Component) -> Lot {
  goods = Goods { product: part.product, origin: part.origin else kits.ware.goods.origin }
  @unpacked(goods, part.per_kit.unit, times(kits.count, part.per_kit))
}

// What goes into some kits, one level down.
pub spec fn Recipes.parts_of(self, kits: Lot) -> [Lot] {
  kit = @book.kits.get(kits.ware.goods.product) else return []
  kit.components.map(part => @part_of(kits, part))
}

pub spec fn Recipes.has_recipe(self, ware: Ware) -> Bool {
  @book.kits.get(ware.goods.product) is some(kit) and kit.unit == ware.unit
}

pub spec fn Recipes.assembles_exactly(self, kits: Lot) -> Bool {
  @has_recipe(kits.ware) and every part in @book.kits[kits.ware.goods.product].components {
    is_exact(kits.count, part.per_kit)
      and @opens_exactly(part.product, part.per_kit.unit, times(kits.count, part.per_kit))
  }
}

// Returns what goes into some kits, unpacked.
pub fn Recipes.components(self, kits: Need) -> List<Need> {
  require @is_kit(kits.goods.product)
  claim succeeds == @assembles_exactly(kits.lot())
  claim if fails gap { gap.cause is :conversion }
  claim if succeeds { result.map(part => part.lot()) == @parts_of(kits.lot()) }

  kit = @book.kits[kits.goods.product]
  if kit.unit != kits.unit {
    fail Gap {
      reason: "kit {kits.goods.product} is made by the {kit.unit}, "
        + "which no recipe converts to or from {kits.unit}",
      cause: :conversion,
    }
  }

  kit.components.map(part => @unpack(Need {
    goods: Goods { product: part.product, origin: part.origin else kits.goods.origin },
    quantity: multiply(kits, part.per_kit),
    unit: part.per_kit.unit,
  }))
}

fn multiply(need: Need, each_holds: Contents) -> Quantity {
  claim succeeds == is_exact(need.quantity.units, each_holds)

  // No quantity is rounded.
  claim if succeeds {
    result.units * 1000 == need.quantity.units * each_holds.quantity.units
  }

  millionths: i128 = need.quantity.units * each_holds.quantity.units
  if millionths % 1000 != 0 {
    fail unconvertible(need, each_holds, "has more than three decimals")
  }

  thousandths = Int.of(millionths / 1000) else fail unconvertible(need, each_holds, "is too large")
  Quantity.of(Thousandths.units(thousandths))
    else fail unconvertible(need, each_holds, "is too large")
}

fn unconvertible(need: Need, each_holds: Contents, fault: Str) -> Gap {
  Gap {
    reason: "{quantity_text(need.quantity)} {need.unit} of {need.goods.product}, "
      + "at {quantity_text(each_holds.quantity)} {each_holds.unit} each, {fault}",
    cause: :conversion,
  }
}
