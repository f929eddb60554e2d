// The trader's packing recipes, and which of them hold on a day. The parts in recipes/ read them,
// check them and convert by them.
part recipes/parsing, recipes/checking, recipes/converting, proofs/recipes

import graph
import time { Date }
import ./declarations { Field }
import ./goods {
  Gap, Goods, Lot, Need, Quantity, Thousandths, Ware, max_thousandths, quantity_text, total,
}
import ./reading { BadLine, Mistake }
import ./timeline { Timeline }

// One of a product's units, such as a carton of tea.
data Pack { product: Text, unit: Text }
data Contents { quantity: Quantity, unit: Text, line: Int }

// With no origin, a component has the same one as its kit.
data Component { product: Text, origin: Text?, per_kit: Contents }

fn Component.goods_in(self, kit: Goods) -> Goods {
  Goods { product: @product, origin: @origin else kit.origin }
}

data Kit { unit: Text, components: List<Component>, line: Int }

// A product's recipes as a kit, of which there's none until the first date if all are dated.
//
// On each day, a kit's level is one higher than its highest component's, and other products are at
// level 0. Levels set the order of write-offs, so each goes by the recipes of its own day alone.
data KitHistory { recipes: Timeline<Kit?>, levels: Timeline<Int>, rank: Size }

// The recipes of all dates. No pack or kit holds itself, however indirectly, since ranks fall on
// the way in.
pub type RecipeBook {
  packs: Map<Pack, Timeline<Contents>> = Map(),
  ranks: Map<Pack, Size> = Map(),
  kits: Map<Text, KitHistory> = Map(),
  pub readonly has_dated_packs: Bool = false,
}
  where packs_nest(packs, ranks)
    and kits_nest(kits)
    and (has_dated_packs or packs.all((_, sizes) => sizes.changes.is_empty()))

// The recipes that hold on one day.
pub data Recipes { book: read RecipeBook, day: Date }

// A pack also holds the same unit on every day.
fn packs_nest(packs: Map<Pack, Timeline<Contents>>, ranks: Map<Pack, Size>) -> Bool {
  every pack, sizes in packs {
    (ranks.get(Pack { ..pack, unit: sizes.first.unit }) else 0) < (ranks.get(pack) else 0)
      and sizes.changes.all(change => change.value.unit == sizes.first.unit)
  }
}

fn kits_nest(kits: Map<Text, KitHistory>) -> Bool {
  every _, history in kits {
    parts_rank_below(kits, history.recipes.first, history.rank)
      and history.recipes.changes.all(change => parts_rank_below(kits, change.value, history.rank))
  }
}

fn parts_rank_below(kits: Map<Text, KitHistory>, recipe: Kit?, rank: Size) -> Bool {
  kit = recipe else return true
  kit.components.all(part => (kits.get(part.product)?.rank else 0) < rank)
}

pub fn RecipeBook.new() -> RecipeBook { RecipeBook {} }

pub fn RecipeBook.on(self, day: Date) -> Recipes { Recipes { book: self, day } }

// The packs that are opened on the way to the innermost unit, which are the same on every day.
pub spec fn RecipeBook.packs_in(self, product: Text, unit: Text) -> [Text] {
  decreases @ranks.get(Pack { product, unit }) else 0

  sizes = @packs.get(Pack { product, unit }) else return []
  [unit] + @packs_in(product, sizes.first.unit)
}

// Goes through those packs, outermost first.
type Opening { book: read RecipeBook, pack: Pack }

data Opened { unit: Text, sizes: read Timeline<Contents> }

fn RecipeBook.opening(self, product: Text, unit: Text) -> Opening {
  Opening { book: self, pack: Pack { product, unit } }
}

spec fn Opening.remaining(self) -> [Opened] {
  decreases @book.ranks.get(@pack) else 0
  claim result.map(each => each.unit) == @book.packs_in(@pack.product, @pack.unit)
  claim every each in result {
    @book.packs.get(Pack { product: @pack.product, unit: each.unit }) is some(sizes)
      and identical(sizes, each.sizes)
  }

  sizes = @book.packs.get(@pack) else return []
  [Opened { unit: @pack.unit, sizes }]
    + Opening { book: @book, pack: Pack { ..@pack, unit: sizes.first.unit } }.remaining()
}

Opening is Iterator {
  fn next(edit self) -> Opened? {
    claim match result {
      some(opened) => identical((old self).remaining(), [opened] + @remaining())
      none => (old self).remaining().is_empty()
    }

    sizes = try @book.packs.get(@pack)
    Opened { unit: replace(edit @pack.unit, sizes.first.unit), sizes }
  }
}

// Whether a unit is a pack that's opened in unpacking the outer one.
pub fn RecipeBook.opens_through(self, product: Text, outer: Text, unit: Text) -> Bool {
  claim result == @packs_in(product, outer).has(unit)

  @opening(product, outer).any(pack => pack.unit == unit)
}

// Returns the packs that a ware is counted through, outermost first.
pub fn RecipeBook.packs_of(self, goods: Goods, unit: Text) -> List<Ware> {
  claim result == @packs_in(goods.product, unit).map(each => Ware { goods, unit: each })

  @opening(goods.product, unit).map(pack => Ware { goods, unit: pack.unit })
}

fn Recipes.inside(self, pack: Pack) -> read Contents? {
  from self

  (try @book.packs.get(pack)).on(@day)
}

spec fn Recipes.size(self, product: Text, unit: Text) -> Quantity? {
  @inside(Pack { product, unit })?.quantity
}

// Whether a pack, or any pack inside it, has different sizes on two days.
pub fn RecipeBook.is_resized(self, product: Text, unit: Text, a: Date, b: Date) -> Bool {
  claim result == @any_differ(product, @packs_in(product, unit), a, b)

  @opening(product, unit).any(pack => pack.sizes.on(a).quantity != pack.sizes.on(b).quantity)
}

// Returns the first date after a day on which a pack, or any pack inside it, has a new recipe.
pub fn RecipeBook.next_change(self, goods: Goods, unit: Text, day: Date) -> Date? {
  @opening(goods.product, unit).filter_map(pack => pack.sizes.next_change(day)).min()
}

pub spec fn RecipeBook.any_differ(self, product: Text, units: [Text], a: Date, b: Date) -> Bool {
  any unit in units { @on(a).size(product, unit) != @on(b).size(product, unit) }
}

fn Recipes.kit(self, product: Str) -> read Kit? {
  from self

  (try @book.kits.get(product)).recipes.on(@day)
}

pub fn Recipes.is_kit(self, product: Str) -> Bool { @kit(product) is not none }

// Returns a kit's components, in the units that its recipe lists them in.
pub fn Recipes.listed(self, kit: Goods) -> List<Ware> {
  recipe = @kit(kit.product) else return []
  recipe.components.map(part => Ware { goods: part.goods_in(kit), unit: part.per_kit.unit })
}

pub fn Recipes.level(self, product: Str) -> Int { level_on(@book.kits, product, @day) }

fn level_on(kits: Map<Text, KitHistory>, product: Str, day: Date) -> Int {
  history = kits.get(product) else return 0
  history.levels.on(day)
}
