// The trader's packing recipes, and the conversions that they allow.
part proofs/recipes

import graph
import time { Date }
import ./declarations { Field }
import ./goods { Gap, Goods, Lot, Need, Quantity, Thousandths, Ware, quantity_text, total }
import ./reading { BadLine, Mistake }
import ./timeline { Timeline }

// One of a product's units, such as a carton of tea.
data Pack { product: Text, unit: Text }
data Contents { quantity: Quantity, unit: Text, line: Int }

// With no origin, a component has the same one as its kit.
data Component { product: Text, origin: Text?, per_kit: Contents }

fn Component.goods_in(self, kit: Goods) -> Goods {
  Goods { product: @product, origin: @origin else kit.origin }
}

data Kit { unit: Text, components: List<Component>, line: Int }

// A product's recipes as a kit, of which there's none until the first date if all are dated.
//
// On each day, a kit's level is one higher than its highest component's, and other products are at
// level 0. Levels set the order of write-offs, so each goes by the recipes of its own day alone.
data KitHistory { recipes: Timeline<Kit?>, levels: Timeline<Int>, rank: Size }

// The recipes as they're read, before they've been checked against each other. Those of one pack or
// kit are kept by their dates, in the order of their lines.
type Listing {
  packs: Map<Pack, Map<Date?, Contents>> = Map(),
  kits: Map<Text, Map<Date?, Kit>> = Map(),
}

// The recipes of all dates. No pack or kit holds itself, however indirectly, since ranks fall on
// the way in.
pub type RecipeBook {
  packs: Map<Pack, Timeline<Contents>> = Map(),
  ranks: Map<Pack, Size> = Map(),
  kits: Map<Text, KitHistory> = Map(),
  pub readonly has_dated_packs: Bool = false,
}
  where packs_nest(packs, ranks)
    and kits_nest(kits)
    and (has_dated_packs or packs.all((_, sizes) => sizes.changes.is_empty()))

// The recipes that hold on one day.
pub data Recipes { book: read RecipeBook, day: Date }

// A pack also holds the same unit on every day.
fn packs_nest(packs: Map<Pack, Timeline<Contents>>, ranks: Map<Pack, Size>) -> Bool {
  every pack, sizes in packs {
    (ranks.get(Pack { ..pack, unit: sizes.first.unit }) else 0) < (ranks.get(pack) else 0)
      and sizes.changes.all(change => change.value.unit == sizes.first.unit)
  }
}

fn kits_nest(kits: Map<Text, KitHistory>) -> Bool {
  every _, history in kits {
    parts_rank_below(kits, history.recipes.first, history.rank)
      and history.recipes.changes.all(change => parts_rank_below(kits, change.value, history.rank))
  }
}

fn parts_rank_below(kits: Map<Text, KitHistory>, recipe: Kit?, rank: Size) -> Bool {
  kit = recipe else return true
  kit.components.all(part => (kits.get(part.product)?.rank else 0) < rank)
}

pub fn RecipeBook.new() -> RecipeBook { RecipeBook {} }

pub fn RecipeBook.on(self, day: Date) -> Recipes { Recipes { book: self, day } }

pub fn parse(text: Str) -> RecipeBook {
  var listing = Listing {}
  reading.for_each_line(text, (line, number) => listing.add(line.words().list(), number))

  packs = listing.pack_timelines()
  ranks = rank_packs(packs)
  listing.check_kit_units()
  has_dated_packs = packs.any((_, sizes) => not sizes.changes.is_empty())
  RecipeBook { packs, ranks, kits: listing.kit_histories(), has_dated_packs }
}

fn Listing.add(edit self, words: [Str], line: Int) {
  if not words.all(word => goods.is_code(word)) {
    fail Mistake { reason: "a recipe must be ASCII" }
  }

  if words is not ["from", ..] { return @add_recipe(words, none, line) }
  date = Date.parse(words.get(1) else "")
    else fail Mistake { reason: "from must be followed by a real day, as YYYY-MM-DD" }
  if words is not [_, _, "pack" | "kit", ..] {
    fail Mistake { reason: "from {date} must be followed by a recipe" }
  }

  @add_recipe(words[2..], date, line)
}

fn Listing.add_recipe(edit self, words: [Str], date: Date?, line: Int) {
  twice = if date is some(day) { "defined twice from {day}" } else { "defined twice" }
  match words {
    ["pack", product, unit, "=", quantity, inner_unit] => {
      edit sizes = @packs.get_or_insert(Pack { product, unit }, Map())
      if sizes.has(date) { fail Mistake { reason: "{unit} of {product} is {twice}" } }

      sizes[date] = contents(quantity, inner_unit, line)
      first = sizes.value_at(0)
      if first.unit != inner_unit {
        fail Mistake {
          reason: "{unit} of {product} must hold the same unit as on line {first.line}, "
            + "which is {first.unit}",
        }
      }
    }
    ["kit", product, unit, "=", ..] => {
      edit recipes = @kits.get_or_insert(product, Map())
      if recipes.has(date) { fail Mistake { reason: "kit {product} is {twice}" } }
      components = words[4..].split_where(word => word == "+").map(part => component(part, line))
      recipes[date] = Kit { unit, components, line }
      first = recipes.value_at(0)
      if first.unit != unit {
        fail Mistake {
          reason: "kit {product} must be for the same unit as on line {first.line}, "
            + "which is {first.unit}",
        }
      }
    }
    ["kit", ..] => fail Mistake { reason: kit_form }
    else => fail Mistake { reason: "expected: pack PRODUCT UNIT = QUANTITY UNIT" }
  }
}

const kit_form = "expected: kit PRODUCT UNIT = QUANTITY UNIT PRODUCT [ORIGIN] + ..."

fn component(words: [Str], line: Int) -> Component {
  if words.size is not 3 | 4 { fail Mistake { reason: kit_form } }
  origin = words.get(3)
  if origin is some(code) and not goods.is_origin(code) {
    fail Mistake { reason: "an origin must be two capital letters" }
  }

  Component { product: words[2], origin, per_kit: contents(words[0], words[1], line) }
}

fn contents(quantity_word: Str, unit: Str, line: Int) -> Contents {
  quantity = goods.parse_quantity(quantity_word)
    else fail Mistake { reason: "a quantity {goods.quantity_rule}" }

  // The unit may end up on a W line, where it has to fit.
  if unit.size > Field.unit.width() {
    fail Mistake { reason: "the unit {unit} is longer than {Field.unit.width()} characters" }
  }

  Contents { quantity, unit, line }
}

fn dated_only<T: Copy + Owned>(recipes: Map<Date?, T>) -> Map<Date, T> {
  var dated = Map<Date, T>()
  for date, recipe in recipes {
    if date is some(day) { dated[day] = recipe }
  }

  dated
}

fn Listing.pack_timelines(self) -> Map<Pack, Timeline<Contents>> {
  var timelines = Map<Pack, Timeline<Contents>>()
  for pack, sizes in @packs {
    undated = sizes.get(none) else fail BadLine {
      line: sizes.value_at(0).line,
      reason: "{pack.unit} of {pack.product} needs an undated recipe too",
    }

    timelines[pack] = Timeline.new(undated, dated_only(sizes))
  }

  timelines
}

fn rank_packs(timelines: Map<Pack, Timeline<Contents>>) -> Map<Pack, Size> {
  edges = timelines.map((pack, sizes) => (pack, Pack { ..pack, unit: sizes.first.unit }))
  var ranks = Map<Pack, Size>()
  match graph.dependency_order(timelines.keys(), edges) {
    :cycle(packs) => {
      pack = packs[0]
      fail BadLine {
        line: timelines[pack].first.line,
        reason: "{pack.unit} of {pack.product} holds itself",
      }
    }
    :sorted(packs) => for at, pack in packs { ranks[pack] = at + 1 }
  }

  ranks
}

// Kits are traced after they're unpacked, so a recipe for an outer pack would never apply.
fn Listing.check_kit_units(self) {
  for product, recipes in @kits {
    kit = recipes.value_at(0)
    if @packs.has(Pack { product, unit: kit.unit }) {
      fail BadLine {
        line: kit.line,
        reason: "{kit.unit} of {product} is a pack, so give the recipe for the unit inside it",
      }
    }
  }
}

// Puts inner kits before outer ones, taking the recipes of all dates together.
fn Listing.kits_in_order(self) -> List<Text> {
  var edges = List<(Text, Text)>()
  for product, recipes in @kits {
    for _, kit in recipes {
      for part in kit.components {
        if @kits.has(part.product) { edges.push((product, part.product)) }
      }
    }
  }

  match take graph.dependency_order(@kits.keys(), edges) {
    :cycle(products) => {
      (outer, inner) = (products[0], products[1 % products.size])
      recipes = @kits[outer].values()
      kit = recipes.first_where(kit => kit.components.any(part => part.product == inner))
        else panic("each step of a cycle is in a recipe")
      fail BadLine { line: kit.line, reason: "kit {outer} contains itself" }
    }
    :sorted(products) => products
  }
}

fn Listing.kit_histories(self) -> Map<Text, KitHistory> {
  var histories = Map<Text, KitHistory>()
  for at, product in @kits_in_order() {
    var dated = Map<Date, Kit?>()
    for date, kit in dated_only(@kits[product]) { dated[date] = kit }
    recipes = Timeline<Kit?>.new(@kits[product].get(none), dated)
    histories[product] = KitHistory { recipes, levels: levels_of(recipes, histories), rank: at + 1 }
  }

  histories
}

// A kit's level can only change on a day when its recipe does, or the level of an inner kit.
fn levels_of(recipes: Timeline<Kit?>, inner: Map<Text, KitHistory>) -> Timeline<Int> {
  var products = Set.of(products_in(recipes.first)), days = Set<Date>()
  for change in recipes.changes {
    products.extend(products_in(change.value))
    days.add(change.date)
  }

  for product in products {
    history = inner.get(product) else continue
    for change in history.levels.changes { days.add(change.date) }
  }

  first = level_of(recipes.first, product => inner.get(product)?.levels.first else 0)
  var changes = Map<Date, Int>(), before = first
  for day in days.keys().sorted() {
    level = level_of(recipes.on(day), product => level_on(inner, product, day))
    if level != before { changes[day] = level }
    before = level
  }

  Timeline.new(first, changes)
}

fn products_in(recipe: Kit?) -> List<Text> {
  kit = recipe else return []
  kit.components.map(part => part.product)
}

fn level_of(recipe: Kit?, inner_level: fn(Str) -> Int) -> Int {
  kit = recipe else return 0
  highest = kit.components.map(part => inner_level(part.product)).max()
  1 + (highest else panic("a kit has at least one component"))
}

fn level_on(kits: Map<Text, KitHistory>, product: Str, day: Date) -> Int {
  history = kits.get(product) else return 0
  history.levels.on(day)
}

// The packs that are opened on the way to the innermost unit, which are the same on every day.
pub spec fn RecipeBook.packs_in(self, product: Text, unit: Text) -> [Text] {
  decreases @ranks.get(Pack { product, unit }) else 0

  sizes = @packs.get(Pack { product, unit }) else return []
  [unit] + @packs_in(product, sizes.first.unit)
}

// Whether a unit is a pack that's opened in unpacking the outer one.
pub fn RecipeBook.opens_through(self, product: Text, outer: Text, unit: Text) -> Bool {
  claim result == @packs_in(product, outer).has(unit)

  var pack = Pack { product, unit: outer }
  while @packs.get(pack) is some(sizes) {
    invariant @packs_in(product, pack.unit).has(unit) == @packs_in(product, outer).has(unit)

    if pack.unit == unit { return true }
    pack.unit = sizes.first.unit
  }

  false
}

// Returns the packs that a ware is counted through, outermost first.
pub fn RecipeBook.packs_of(self, goods: Goods, unit: Text) -> List<Ware> {
  claim result == @packs_in(goods.product, unit).map(each => Ware { goods, unit: each })

  var opened = List<Ware>(), pack = Pack { product: goods.product, unit }
  while @packs.get(pack) is some(sizes) {
    invariant opened + @packs_in(goods.product, pack.unit).map(each => Ware { goods, unit: each })
      == @packs_in(goods.product, unit).map(each => Ware { goods, unit: each })

    opened.push(Ware { goods, unit: pack.unit })
    pack.unit = sizes.first.unit
  }

  opened
}

fn Recipes.inside(self, pack: Pack) -> read Contents? {
  from self

  (try @book.packs.get(pack)).on(@day)
}

spec fn Recipes.size(self, product: Text, unit: Text) -> Quantity? {
  @inside(Pack { product, unit })?.quantity
}

// Whether a pack, or any pack inside it, has different sizes on two days.
pub fn RecipeBook.is_resized(self, product: Text, unit: Text, a: Date, b: Date) -> Bool {
  claim result == @any_differ(product, @packs_in(product, unit), a, b)

  var pack = Pack { product, unit }
  while @packs.get(pack) is some(sizes) {
    invariant pack.product == product
    invariant @any_differ(product, @packs_in(product, pack.unit), a, b)
      == @any_differ(product, @packs_in(product, unit), a, b)

    if sizes.on(a).quantity != sizes.on(b).quantity { return true }
    pack.unit = sizes.first.unit
  }

  false
}

// Returns the first date after a day on which a pack, or any pack inside it, has a new recipe.
pub fn RecipeBook.next_change(self, goods: Goods, unit: Text, day: Date) -> Date? {
  @packs_of(goods, unit)
    .filter_map(ware => @packs[Pack { product: goods.product, unit: ware.unit }].next_change(day))
    .min()
}

pub spec fn RecipeBook.any_differ(self, product: Text, units: [Text], a: Date, b: Date) -> Bool {
  any unit in units { @on(a).size(product, unit) != @on(b).size(product, unit) }
}

fn Recipes.kit(self, product: Str) -> read Kit? {
  from self

  (try @book.kits.get(product)).recipes.on(@day)
}

pub fn Recipes.is_kit(self, product: Str) -> Bool { @kit(product) is not none }

// Returns a kit's components, in the units that its recipe lists them in.
pub fn Recipes.listed(self, kit: Goods) -> List<Ware> {
  recipe = @kit(kit.product) else return []
  recipe.components.map(part => Ware { goods: part.goods_in(kit), unit: part.per_kit.unit })
}

pub fn Recipes.level(self, product: Str) -> Int { level_on(@book.kits, product, @day) }

// Says that multiplying these thousandths gives a quantity, with nothing to round.
spec fn is_exact(thousandths: Int, each_holds: Contents) -> Bool {
  thousandths * each_holds.quantity.units % 1000 == 0
    and times(thousandths, each_holds) <= 99_999_999_999_999
}

spec fn times(thousandths: Int, each_holds: Contents) -> Int {
  thousandths * each_holds.quantity.units / 1000
}

// The unit that's reached by opening one pack after another.
pub spec fn Recipes.inner_unit(self, product: Text, unit: Text) -> Text {
  decreases @book.ranks.get(Pack { product, unit }) else 0
  claim result.size <= max(unit.size, Size.max_items())

  inside = @inside(Pack { product, unit }) else return unit
  @inner_unit(product, inside.unit)
}

// How many thousandths of the inner unit there are in these thousandths of a unit.
pub spec fn Recipes.inner_count(self, product: Text, unit: Text, thousandths: Int) -> Int {
  decreases @book.ranks.get(Pack { product, unit }) else 0

  inside = @inside(Pack { product, unit }) else return thousandths
  @inner_count(product, inside.unit, times(thousandths, inside))
}

pub spec fn Recipes.opens_exactly(self, product: Text, unit: Text, thousandths: Int) -> Bool {
  decreases @book.ranks.get(Pack { product, unit }) else 0

  inside = @inside(Pack { product, unit }) else return true
  is_exact(thousandths, inside) and @opens_exactly(product, inside.unit, times(thousandths, inside))
}

pub spec fn Recipes.unpacked(self, goods: Goods, unit: Text, thousandths: Int) -> Lot {
  Lot {
    ware: Ware { goods, unit: @inner_unit(goods.product, unit) },
    count: @inner_count(goods.product, unit, thousandths),
  }
}

// Converts to the innermost unit. Stock is counted in that one, since 5 boxes are no exact decimal
// of a carton of 24.
pub fn Recipes.unpack(self, take need: Need) -> Need {
  spec product = (old need).goods.product
  spec unit = (old need).unit
  spec thousandths = (old need).quantity.units
  claim succeeds == @opens_exactly(product, unit, thousandths)
  claim if succeeds {
    result.goods == (old need).goods
      and result.unit == @inner_unit(product, unit)
      and result.quantity.units == @inner_count(product, unit, thousandths)
  }

  claim if fails gap { gap.cause is :conversion }

  // What comes out is no pack.
  claim if succeeds { not @book.packs.has(Pack { product, unit: result.unit }) }
  claim terminates

  while @inside(Pack { product: need.goods.product, unit: need.unit }) is some(inside) {
    decreases @book.ranks.get(Pack { product, unit: need.unit }) else 0

    // Opening a pack doesn't change how much there is in the innermost unit.
    invariant @inner_count(product, need.unit, need.quantity.units)
      == @inner_count(product, unit, thousandths)
    invariant @opens_exactly(product, need.unit, need.quantity.units)
      == @opens_exactly(product, unit, thousandths)

    need.quantity = multiply(need, inside)
    need.unit = inside.unit
  }

  need
}

// What some kits take of one component, unpacked.
spec fn Recipes.part_of(self, kits: Lot, part: Component) -> Lot {
  goods = Goods { product: part.product, origin: part.origin else kits.ware.goods.origin }
  @unpacked(goods, part.per_kit.unit, times(kits.count, part.per_kit))
}

// What goes into some kits, one level down.
pub spec fn Recipes.parts_of(self, kits: Lot) -> [Lot] {
  kit = @kit(kits.ware.goods.product) else return []
  kit.components.map(part => @part_of(kits, part))
}

pub spec fn Recipes.has_recipe(self, ware: Ware) -> Bool {
  @kit(ware.goods.product) is some(kit) and kit.unit == ware.unit
}

pub spec fn Recipes.assembles_exactly(self, kits: Lot) -> Bool {
  kit = @kit(kits.ware.goods.product) else return false
  @has_recipe(kits.ware) and every part in kit.components {
    is_exact(kits.count, part.per_kit)
      and @opens_exactly(part.product, part.per_kit.unit, times(kits.count, part.per_kit))
  }
}

// Returns what goes into some kits, unpacked.
pub fn Recipes.components(self, kits: Need) -> List<Need> {
  require @is_kit(kits.goods.product)
  claim succeeds == @assembles_exactly(kits.lot())
  claim if fails gap { gap.cause is :conversion }
  claim if succeeds { result.map(part => part.lot()) == @parts_of(kits.lot()) }

  kit = @kit(kits.goods.product) else never
  if kit.unit != kits.unit {
    fail Gap {
      reason: "kit {kits.goods.product} is made by the {kit.unit}, "
        + "which no recipe converts to or from {kits.unit}",
      cause: :conversion,
    }
  }

  kit.components.map(part => @unpack(Need {
    goods: part.goods_in(kits.goods),
    quantity: multiply(kits, part.per_kit),
    unit: part.per_kit.unit,
  }))
}

fn multiply(need: Need, each_holds: Contents) -> Quantity {
  claim succeeds == is_exact(need.quantity.units, each_holds)

  // No quantity is rounded.
  claim if succeeds {
    result.units * 1000 == need.quantity.units * each_holds.quantity.units
  }

  millionths: i128 = need.quantity.units * each_holds.quantity.units
  if millionths % 1000 != 0 {
    fail unconvertible(need, each_holds, "has more than three decimals")
  }

  thousandths = Int.of(millionths / 1000) else fail unconvertible(need, each_holds, "is too large")
  Quantity.of(Thousandths.units(thousandths))
    else fail unconvertible(need, each_holds, "is too large")
}

fn unconvertible(need: Need, each_holds: Contents, fault: Str) -> Gap {
  Gap {
    reason: "{quantity_text(need.quantity)} {need.unit} of {need.goods.product}, "
      + "at {quantity_text(each_holds.quantity)} {each_holds.unit} each, {fault}",
    cause: :conversion,
  }
}
