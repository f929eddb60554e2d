// Traces an item to the goods that it needs. The caller takes each need from `next`, supplies what
// it can, and passes what's missing to `fall_back`, until nothing is owed.
import ./goods { Gap, Need, Quantity, Tally, Ware, add_up, quantity_text, tallied, total }
import ./recipes { Recipes }

pub type Tracing {
  pub readonly owed: Tally,
  batch: List<Ware>,  // The rest of the level that's being asked for, last first.
}

pub fn Tracing.new(unpacked: Need) -> Tracing {
  claim every ware: Ware { tallied(result.owed, ware) == unpacked.lot().count_of(ware) }

  var owed = Tally()
  owed[unpacked.ware()] = unpacked.quantity
  Tracing { owed, batch: [] }
}

// Hands over all that's owed of one ware. Going down a level at a time asks for each component
// once, however many inner kits share it.
pub fn Tracing.next(edit self, recipes: Recipes) -> Need? {
  claim every ware: Ware {
    tallied(old @owed, ware) == match result {
      some(wanted) => wanted.lot().count_of(ware) + tallied(@owed, ware)
      none => 0
    }
  }

  if @batch.is_empty() {
    @owed.retain((_, quantity) => quantity > 0)
    level = try @owed.map((ware, _) => recipes.level(ware.goods.product)).max()
    for ware, _ in @owed {
      if recipes.level(ware.goods.product) == level { @batch.push(ware) }
    }

    @batch.reverse()
  }

  ware = @batch.pop() else panic("the highest level has a ware")
  quantity = replace(edit @owed[ware], 0)
  Need { goods: ware.goods, quantity, unit: ware.unit }
}

// Owes the components of the kits that are missing. It fails if other goods are.
pub fn Tracing.fall_back(edit self, recipes: Recipes, wanted: Need, missing: Quantity) {
  spec kits = Need { ..wanted, quantity: missing }.lot()
  claim if succeeds { recipes.assembles_exactly(kits) }
  claim if fails gap {
    (gap.cause is :conversion) == recipes.is_kit(wanted.goods.product)
  }

  claim if fails and recipes.assembles_exactly(kits) {
    any ware: Ware {
      tallied(old @owed, ware) + total(recipes.parts_of(kits), ware) > 99_999_999_999_999
    }
  }

  claim if succeeds {
    every ware: Ware {
      tallied(@owed, ware) == tallied(old @owed, ware) + total(recipes.parts_of(kits), ware)
    }
  }

  if not recipes.is_kit(wanted.goods.product) { fail shortage(wanted, missing) }
  parts = recipes.components(Need { ..wanted, quantity: missing })
  for at, part in parts {
    invariant every ware: Ware {
      tallied(@owed, ware) == tallied(old @owed, ware) + total(recipes.parts_of(kits)[..at], ware)
    }

    add_up(edit @owed, part)
  }
}

fn shortage(need: Need, missing: Quantity) -> Gap {
  Gap {
    reason: "needs {quantity_text(need.quantity)} {need.unit} of {need.goods}, "
      + "and is {quantity_text(missing)} {need.unit} short",
  }
}
