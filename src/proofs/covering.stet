part of covering

pub proof fn snags(
  recipes: Recipes,
  stock: Stock,
  date: time.Date,
  entry: Entry,
  assembly: Assembly,
  lot: Lot,
) {
  claim if leads_to_snag(recipes, stock, date, entry, assembly, lot) {
    may_not_convert(recipes, stock, date, entry)
  }
}

pub proof fn assembling_snags(
  recipes: Recipes,
  stock: Stock,
  date: time.Date,
  entry: Entry,
  assembly: Assembly,
  kits: Lot,
) {
  require assembly.is_exact(recipes)
    and every ware: Ware { needed(recipes, entry, assembly, ware) >= 0 }
  require 0 < kits.count <= needed(recipes, entry, assembly, kits.ware)

  spec next = Assembly { kits: assembly.kits + [kits] }
  claim if recipes.is_kit(kits.ware.goods.product) and not recipes.assembles_exactly(kits) {
    may_not_convert(recipes, stock, date, entry)
  }

  claim every ware: Ware {
    if recipes.assembles_exactly(kits) and needed(recipes, entry, next, ware) > max_thousandths {
      may_not_convert(recipes, stock, date, entry)
    }
  } by {
    prove every other: Ware { total(recipes.parts_of(kits), other) >= 0 } by {
      parts_add_up(recipes, kits.ware, kits.count, 0, other)
    }

    snags(recipes, stock, date, entry, next, Lot {
      ware,
      count: needed(recipes, entry, next, ware),
    })
  }
}

// Taking goods that are wanted never spoils a cover.
pub proof fn taking_is_safe(
  recipes: Recipes,
  before: Draft,
  wanted: [Lot],
  after: Draft,
  wants: [Lot],
) {
  require every ware: Ware {
    total(wants, ware) - after.available(ware) <= total(wanted, ware) - before.available(ware)
  }

  claim if can_supply(recipes, before, wanted) { can_supply(recipes, after, wants) }
}

pub spec fn after_assembling(recipes: Recipes, wants: [Lot], kits: Lot) -> [Lot] {
  wants + [Lot { ..kits, count: -kits.count }] + recipes.parts_of(kits)
}

// Nor does assembling kits that the stock is short of, since every cover has to assemble as many.
pub proof fn assembling_is_safe(recipes: Recipes, draft: Draft, wants: [Lot], kits: Lot) {
  require 0 < kits.count <= total(wants, kits.ware) - draft.available(kits.ware)
  claim if can_supply(recipes, draft, wants) {
    recipes.has_recipe(kits.ware)
      and can_supply(recipes, draft, after_assembling(recipes, wants, kits))
  }

  prove every assembly: Assembly {
    if is_enough(recipes, draft, wants, assembly) {
      recipes.has_recipe(kits.ware)
        and can_supply(recipes, draft, after_assembling(recipes, wants, kits))
    }
  } by {
    leaves_enough(recipes, draft, wants, kits, assembly)
  }
}

proof fn leaves_enough(
  recipes: Recipes,
  draft: Draft,
  wants: [Lot],
  kits: Lot,
  assembly: Assembly,
) {
  require 0 < kits.count <= total(wants, kits.ware) - draft.available(kits.ware)
  require is_enough(recipes, draft, wants, assembly)
  claim recipes.has_recipe(kits.ware)
  claim can_supply(recipes, draft, after_assembling(recipes, wants, kits))

  prove every lot in assembly.kits { total(recipes.parts_of(lot), kits.ware) >= 0 } by {
    parts_add_up(recipes, lot.ware, lot.count, 0, kits.ware)
  }

  prove total(assembly.kits, kits.ware) >= kits.count

  if assembly.kits.find_where(lot => lot.ware == kits.ware) is some(at) {
    prove total(assembly.kits, kits.ware) == assembly.kits[at].count
    fewer = Lot { ..kits, count: assembly.kits[at].count - kits.count }
    rest = Assembly { kits: assembly.kits.with_item_at(at, fewer) }
    prove every ware: Ware {
      total(after_assembling(recipes, wants, kits), ware) + rest.consumes(recipes, ware)
        <= total(wants, ware) + assembly.consumes(recipes, ware)
    } by {
      parts_add_up(recipes, kits.ware, kits.count, fewer.count, ware)
    }
  }
}

pub proof fn are_not_negative(asking: Asking, entries: [Entry], ware: Ware) {
  claim every entry in entries { asking.lot(entry).count >= 0 }
  claim total(asking.lots(entries), ware) >= 0

  prove every entry in entries { asking.lot(entry).count >= 0 } by {
    counts_add_up(
      counted_by(asking.book, asking.lines, asking.date, entry),
      entry.goods.product,
      entry.unit,
      entry.quantity.units,
      0,
      entry.quantity.units,
    )
  }
}

pub proof fn order_is_ignored(book: RecipeBook, draft: Draft, a: [Entry], b: [Entry]) {
  spec asking = asking_of(book, draft)

  require is_permutation(a, b)

  claim if can_cover(book, draft, a) { can_cover(book, draft, b) }

  taking_is_safe(book.on(draft.date), draft, asking.lots(a), draft, asking.lots(b))
}

// What `can_cover` says of the first item.
pub proof fn first_fits(
  book: RecipeBook,
  draft: Draft,
  entry: Entry,
  later: [Entry],
  name: LineName,
) {
  spec asking = asking_of(book, draft)

  require entry.source == name

  claim if can_cover(book, draft, [entry] + later) {
    (any line in draft.stock.lines { line.name == name }) and every at, line in draft.stock.lines {
      line.name != name
        or (line.ware() == asking.lot(entry).ware
          and line.date <= draft.date
          and asking.lot(entry).count <= draft.left(at).quantity.units)
    }
  }

  are_not_negative(asking, later, asking.lot(entry).ware)
}

// Serving the first item from the line that it names leaves enough for the others.
pub proof fn naming_is_safe(
  book: RecipeBook,
  before: Draft,
  entry: Entry,
  later: [Entry],
  after: Draft,
) {
  spec asking = asking_of(book, before)

  require identical(after.stock, before.stock) and after.date == before.date
  require every at, line in before.stock.lines {
    before.left(at).quantity.units - after.left(at).quantity.units
      <= asking.count_from([entry], line.name)
  }

  require every ware: Ware {
    after.available(ware) + asking.lot(entry).count_of(ware) == before.available(ware)
  }

  claim if can_cover(book, before, [entry] + later) { can_cover(book, after, later) }

  are_not_negative(asking, [entry], asking.lot(entry).ware)
  prove every name: LineName {
    asking.count_from([entry] + later, name)
      == asking.count_from([entry], name) + asking.count_from(later, name)
  }

  taking_is_safe(
    book.on(before.date),
    before,
    asking.lots([entry] + later),
    after,
    asking.lots(later),
  )
}
