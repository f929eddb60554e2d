// Traces an item to the goods that it needs. The caller takes each need from `next`, supplies what
// it can, and passes what's missing to `fall_back`, until nothing is owed.
import ./accounting { assembly_of, balances, lot_of, opens_exactly }
import ./declarations { Entry }
import ./goods {
  Gap, Need, Quantity, Tally, Ware, add_up, max_thousandths, quantity_text, tallied, total,
}
import ./recipes { Recipes }
import ./stock { IncomingLine, WriteOff, ware_taken }

pub type Tracing {
  pub readonly owed: Tally,
  batch: List<Ware>,  // The rest of the level that's being asked for, last first.
}

pub fn Tracing.new(unpacked: Need) -> Tracing {
  claim every ware: Ware { tallied(result.owed, ware) == unpacked.lot().count_of(ware) }

  var owed = Tally()
  owed[unpacked.ware()] = unpacked.quantity
  Tracing { owed, batch: [] }
}

// Hands over all that's owed of one ware. Going down a level at a time asks for each component
// once, however many inner kits share it.
pub fn Tracing.next(edit self, recipes: Recipes) -> Need? {
  claim every ware: Ware {
    tallied(old @owed, ware) == match result {
      some(wanted) => wanted.lot().count_of(ware) + tallied(@owed, ware)
      none => 0
    }
  }

  if @batch.is_empty() {
    @owed.retain((_, quantity) => quantity > 0)
    level = try @owed.map((ware, _) => recipes.level(ware.goods.product)).max()
    for ware, _ in @owed {
      if recipes.level(ware.goods.product) == level { @batch.push(ware) }
    }

    @batch.reverse()
  }

  ware = @batch.pop() else panic("the highest level has a ware")
  quantity = replace(edit @owed[ware], 0)
  Need { goods: ware.goods, quantity, unit: ware.unit }
}

// Owes the components of the kits that are missing. It fails if other goods are.
pub fn Tracing.fall_back(edit self, recipes: Recipes, wanted: Need, missing: Quantity) {
  spec kits = Need { ..wanted, quantity: missing }.lot()
  claim if succeeds { recipes.assembles_exactly(kits) }
  claim if fails gap {
    (gap.cause is :conversion) == recipes.is_kit(wanted.goods.product)
  }

  claim if fails and recipes.assembles_exactly(kits) {
    any ware: Ware {
      tallied(old @owed, ware) + total(recipes.parts_of(kits), ware) > max_thousandths
    }
  }

  claim if succeeds {
    every ware: Ware {
      tallied(@owed, ware) == tallied(old @owed, ware) + total(recipes.parts_of(kits), ware)
    }
  }

  if not recipes.is_kit(wanted.goods.product) { fail shortage(wanted, missing) }
  parts = recipes.components(Need { ..wanted, quantity: missing })
  for at, part in parts {
    invariant every ware: Ware {
      tallied(@owed, ware) == tallied(old @owed, ware) + total(recipes.parts_of(kits)[..at], ware)
    }

    add_up(edit @owed, part)
  }
}

fn shortage(need: Need, missing: Quantity) -> Gap {
  Gap {
    cause: :too_little(:goods(need.goods)),
    reason: "needs {quantity_text(need.quantity)} {need.unit} of {need.goods}, "
      + "and is {quantity_text(missing)} {need.unit} short",
  }
}

// What an item's write-offs take beyond what it needs.
pub data Surplus { ware: Ware, quantity: Quantity }

// Traces an item as if its write-offs were the whole stock, and returns the kits that weren't
// ready-made. It fails with a Gap unless the write-offs are enough, and with a Surplus if any are
// over.
pub fn kits_assembled(
  recipes: Recipes,
  lines: [IncomingLine],
  entry: Entry,
  write_offs: [WriteOff],
) -> List<Need> {
  claim if succeeds {
    opens_exactly(recipes, entry)
      and balances(recipes, lines, entry, write_offs, assembly_of(result))
  }

  var spare = Tally()
  for at, write_off in write_offs {
    invariant every ware: Ware {
      tallied(spare, ware) == ware_taken(lines, write_offs[..at], ware)
    }

    line = lines[write_off.line]
    add_up(edit spare, Need {
      goods: line.goods,
      quantity: write_off.amount.quantity,
      unit: line.unit,
    })
  }

  var kits = List<Need>(), tracing = Tracing.new(recipes.unpack(entry.need()))
  while tracing.next(recipes) is some(wanted) {
    invariant assembly_of(kits).is_exact(recipes)
    invariant every ware: Ware {
      ware_taken(lines, write_offs, ware) - tallied(spare, ware) + tallied(tracing.owed, ware)
        == lot_of(recipes, entry).count_of(ware) + assembly_of(kits).consumes(recipes, ware)
    }

    edit available = spare.get_or_insert(wanted.ware(), 0)
    used = min(available, wanted.quantity)
    available -= used
    missing = wanted.quantity - used
    if missing == 0 { continue }
    tracing.fall_back(recipes, wanted, missing)
    kits.push(Need { ..wanted, quantity: missing })
  }

  for ware, quantity in spare {
    if quantity > 0 { fail Surplus { ware, quantity } }
  }

  kits
}
