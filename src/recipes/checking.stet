// Checks the recipes that were read against each other, and makes a book of them.
part of recipes

// The recipes as they're read, each checked only against those of the same pack or kit. Those
// are kept by their dates, in the order of their lines.
type Listing {
  packs: Map<Pack, Map<Date?, Contents>> = Map(),
  kits: Map<Text, Map<Date?, Kit>> = Map(),
}

// Here and in `add_kit`, a recipe that's given twice is reported before any fault in what it holds.
fn Listing.add_pack(
  edit self,
  pack: Pack,
  date: Date?,
  parse_contents: fn() -> Contents fails Mistake,
) {
  edit sizes = @packs.get_or_insert(pack, Map())
  if sizes.has(date) { fail defined_twice("{pack.unit} of {pack.product}", date) }
  sizes[date] = parse_contents()
  first = sizes.value_at(0)
  if first.unit != sizes[date].unit {
    fail Mistake {
      reason: "{pack.unit} of {pack.product} must hold the same unit as on line {first.line}, "
        + "which is {first.unit}",
    }
  }
}

fn Listing.add_kit(edit self, product: Str, date: Date?, parse_kit: fn() -> Kit fails Mistake) {
  edit recipes = @kits.get_or_insert(product, Map())
  if recipes.has(date) { fail defined_twice("kit {product}", date) }
  recipes[date] = parse_kit()
  first = recipes.value_at(0)
  if first.unit != recipes[date].unit {
    fail Mistake {
      reason: "kit {product} must be for the same unit as on line {first.line}, "
        + "which is {first.unit}",
    }
  }
}

fn defined_twice(name: Str, date: Date?) -> Mistake {
  since = if date is some(day) { " from {day}" } else { "" }
  Mistake { reason: "{name} is defined twice{since}" }
}

// Makes the checks that need all the recipes.
fn Listing.to_book(self) -> RecipeBook {
  packs = @pack_timelines()
  ranks = rank_packs(packs)
  @check_kit_units()
  has_dated_packs = packs.any((_, sizes) => not sizes.changes.is_empty())
  RecipeBook { packs, ranks, kits: @kit_histories(), has_dated_packs }
}

fn dated_only<T: Copy + Owned>(recipes: Map<Date?, T>) -> Map<Date, T> {
  var dated = Map<Date, T>()
  for date, recipe in recipes {
    if date is some(day) { dated[day] = recipe }
  }

  dated
}

fn Listing.pack_timelines(self) -> Map<Pack, Timeline<Contents>> {
  var timelines = Map<Pack, Timeline<Contents>>()
  for pack, sizes in @packs {
    undated = sizes.get(none) else fail BadLine {
      line: sizes.value_at(0).line,
      reason: "{pack.unit} of {pack.product} needs an undated recipe too",
    }

    timelines[pack] = Timeline.new(undated, dated_only(sizes))
  }

  timelines
}

fn rank_packs(timelines: Map<Pack, Timeline<Contents>>) -> Map<Pack, Size> {
  edges = timelines.map((pack, sizes) => (pack, Pack { ..pack, unit: sizes.first.unit }))
  var ranks = Map<Pack, Size>()
  match graph.dependency_order(timelines.keys(), edges) {
    :cycle(packs) => {
      pack = packs[0]
      fail BadLine {
        line: timelines[pack].first.line,
        reason: "{pack.unit} of {pack.product} holds itself",
      }
    }
    :sorted(packs) => for at, pack in packs { ranks[pack] = at + 1 }
  }

  ranks
}

// Kits are traced after they're unpacked, so a recipe for an outer pack would never apply.
fn Listing.check_kit_units(self) {
  for product, recipes in @kits {
    kit = recipes.value_at(0)
    if @packs.has(Pack { product, unit: kit.unit }) {
      fail BadLine {
        line: kit.line,
        reason: "{kit.unit} of {product} is a pack, so give the recipe for the unit inside it",
      }
    }
  }
}

// Puts inner kits before outer ones, taking the recipes of all dates together.
fn Listing.kits_in_order(self) -> List<Text> {
  var edges = List<(Text, Text)>()
  for product, recipes in @kits {
    for _, kit in recipes {
      for part in kit.components {
        if @kits.has(part.product) { edges.push((product, part.product)) }
      }
    }
  }

  match take graph.dependency_order(@kits.keys(), edges) {
    :cycle(products) => {
      (outer, inner) = (products[0], products[1 % products.size])
      recipes = @kits[outer].values()
      kit = recipes.first_where(kit => kit.components.any(part => part.product == inner))
        else panic("each step of a cycle is in a recipe")
      fail BadLine { line: kit.line, reason: "kit {outer} contains itself" }
    }
    :sorted(products) => products
  }
}

fn Listing.kit_histories(self) -> Map<Text, KitHistory> {
  var histories = Map<Text, KitHistory>()
  for at, product in @kits_in_order() {
    var dated = Map<Date, Kit?>()
    for date, kit in dated_only(@kits[product]) { dated[date] = kit }
    recipes = Timeline<Kit?>.new(@kits[product].get(none), dated)
    histories[product] = KitHistory { recipes, levels: levels_of(recipes, histories), rank: at + 1 }
  }

  histories
}

// A kit's level can only change on a day when its recipe does, or the level of an inner kit.
fn levels_of(recipes: Timeline<Kit?>, inner: Map<Text, KitHistory>) -> Timeline<Int> {
  var products = Set.of(products_in(recipes.first)), days = Set<Date>()
  for change in recipes.changes {
    products.extend(products_in(change.value))
    days.add(change.date)
  }

  for product in products {
    history = inner.get(product) else continue
    for change in history.levels.changes { days.add(change.date) }
  }

  first = level_of(recipes.first, product => inner.get(product)?.levels.first else 0)
  var changes = Map<Date, Int>(), before = first
  for day in days.keys().sorted() {
    level = level_of(recipes.on(day), product => level_on(inner, product, day))
    if level != before { changes[day] = level }
    before = level
  }

  Timeline.new(first, changes)
}

fn products_in(recipe: Kit?) -> List<Text> {
  kit = recipe else return []
  kit.components.map(part => part.product)
}

fn level_of(recipe: Kit?, inner_level: fn(Str) -> Int) -> Int {
  kit = recipe else return 0
  highest = kit.components.map(part => inner_level(part.product)).max()
  1 + (highest else panic("a kit has at least one component"))
}
