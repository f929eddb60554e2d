// Converts by the recipes of one day: packs to what they hold, and kits to their components.
part of recipes

// Says that multiplying these thousandths gives a quantity, with nothing to round.
spec fn is_exact(thousandths: Int, each_holds: Contents) -> Bool {
  thousandths * each_holds.quantity.units % 1000 == 0
    and times(thousandths, each_holds) <= max_thousandths
}

spec fn times(thousandths: Int, each_holds: Contents) -> Int {
  thousandths * each_holds.quantity.units / 1000
}

// The unit that's reached by opening one pack after another.
pub spec fn Recipes.inner_unit(self, product: Text, unit: Text) -> Text {
  decreases @book.ranks.get(Pack { product, unit }) else 0
  claim result.size <= max(unit.size, Size.max_items())

  inside = @inside(Pack { product, unit }) else return unit
  @inner_unit(product, inside.unit)
}

// How many thousandths of the inner unit there are in these thousandths of a unit.
pub spec fn Recipes.inner_count(self, product: Text, unit: Text, thousandths: Int) -> Int {
  decreases @book.ranks.get(Pack { product, unit }) else 0

  inside = @inside(Pack { product, unit }) else return thousandths
  @inner_count(product, inside.unit, times(thousandths, inside))
}

pub spec fn Recipes.opens_exactly(self, product: Text, unit: Text, thousandths: Int) -> Bool {
  decreases @book.ranks.get(Pack { product, unit }) else 0

  inside = @inside(Pack { product, unit }) else return true
  is_exact(thousandths, inside) and @opens_exactly(product, inside.unit, times(thousandths, inside))
}

pub spec fn Recipes.unpacked(self, goods: Goods, unit: Text, thousandths: Int) -> Lot {
  Lot {
    ware: Ware { goods, unit: @inner_unit(goods.product, unit) },
    count: @inner_count(goods.product, unit, thousandths),
  }
}

// Converts to the innermost unit. Stock is counted in that one, since 5 boxes are no exact decimal
// of a carton of 24.
pub fn Recipes.unpack(self, take need: Need) -> Need {
  spec product = (old need).goods.product
  spec unit = (old need).unit
  spec thousandths = (old need).quantity.units
  claim succeeds == @opens_exactly(product, unit, thousandths)
  claim if succeeds {
    result.goods == (old need).goods
      and result.unit == @inner_unit(product, unit)
      and result.quantity.units == @inner_count(product, unit, thousandths)
  }

  claim if fails gap { gap.cause is :conversion }

  // What comes out is no pack.
  claim if succeeds { not @book.packs.has(Pack { product, unit: result.unit }) }
  claim terminates

  while @inside(Pack { product: need.goods.product, unit: need.unit }) is some(inside) {
    decreases @book.ranks.get(Pack { product, unit: need.unit }) else 0

    // Opening a pack doesn't change how much there is in the innermost unit.
    invariant @inner_count(product, need.unit, need.quantity.units)
      == @inner_count(product, unit, thousandths)
    invariant @opens_exactly(product, need.unit, need.quantity.units)
      == @opens_exactly(product, unit, thousandths)

    need.quantity = multiply(need, inside)
    need.unit = inside.unit
  }

  need
}

// What some kits take of one component, unpacked.
spec fn Recipes.part_of(self, kits: Lot, part: Component) -> Lot {
  goods = Goods { product: part.product, origin: part.origin else kits.ware.goods.origin }
  @unpacked(goods, part.per_kit.unit, times(kits.count, part.per_kit))
}

// What goes into some kits, one level down.
pub spec fn Recipes.parts_of(self, kits: Lot) -> [Lot] {
  kit = @kit(kits.ware.goods.product) else return []
  kit.components.map(part => @part_of(kits, part))
}

pub spec fn Recipes.has_recipe(self, ware: Ware) -> Bool {
  @kit(ware.goods.product) is some(kit) and kit.unit == ware.unit
}

pub spec fn Recipes.assembles_exactly(self, kits: Lot) -> Bool {
  kit = @kit(kits.ware.goods.product) else return false
  @has_recipe(kits.ware) and every part in kit.components {
    is_exact(kits.count, part.per_kit)
      and @opens_exactly(part.product, part.per_kit.unit, times(kits.count, part.per_kit))
  }
}

// Returns what goes into some kits, unpacked.
pub fn Recipes.components(self, kits: Need) -> List<Need> {
  require @is_kit(kits.goods.product)
  claim succeeds == @assembles_exactly(kits.lot())
  claim if fails gap { gap.cause is :conversion }
  claim if succeeds { result.map(part => part.lot()) == @parts_of(kits.lot()) }

  kit = @kit(kits.goods.product) else never
  if kit.unit != kits.unit {
    fail Gap {
      cause: :conversion,
      reason: "kit {kits.goods.product} is made by the {kit.unit}, "
        + "which no recipe converts to or from {kits.unit}",
    }
  }

  kit.components.map(part => @unpack(Need {
    goods: part.goods_in(kits.goods),
    quantity: multiply(kits, part.per_kit),
    unit: part.per_kit.unit,
  }))
}

fn multiply(need: Need, each_holds: Contents) -> Quantity {
  claim succeeds == is_exact(need.quantity.units, each_holds)

  // No quantity is rounded.
  claim if succeeds {
    result.units * 1000 == need.quantity.units * each_holds.quantity.units
  }

  millionths: i128 = need.quantity.units * each_holds.quantity.units
  if millionths % 1000 != 0 {
    fail unconvertible(need, each_holds, "has more than three decimals")
  }

  thousandths = Int.of(millionths / 1000) else fail unconvertible(need, each_holds, "is too large")
  Quantity.of(Thousandths.units(thousandths))
    else fail unconvertible(need, each_holds, "is too large")
}

fn unconvertible(need: Need, each_holds: Contents, fault: Str) -> Gap {
  Gap {
    cause: :conversion,
    reason: "{quantity_text(need.quantity)} {need.unit} of {need.goods.product}, "
      + "at {quantity_text(each_holds.quantity)} {each_holds.unit} each, {fault}",
  }
}
