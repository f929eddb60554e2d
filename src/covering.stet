// What it means for the stock to be able to cover a declaration, in any way at all and not just the
// program's. Only claims use these.
part proofs/covering

import time
import ./accounting { Assembly, counted_by, lot_of, opens_exactly }
import ./declarations { Entry }
import ./goods { LineName, Lot, Ware, max_thousandths, total }
import ./recipes { RecipeBook, Recipes, counts_add_up, parts_add_up }
import ./stock { Draft, IncomingLine, Stock }

// Says that with these kits assembled, there's enough of every ware. The recipes round down here,
// which can only favor the trader. Each kit is listed once, so that roundings can't build up.
pub spec fn is_enough(recipes: Recipes, draft: Draft, wants: [Lot], assembly: Assembly) -> Bool {
  (every later, lot in assembly.kits {
    lot.count >= 0
      and recipes.has_recipe(lot.ware)
      and every at in 0..later { assembly.kits[at].ware != lot.ware }
  })
    and every ware: Ware {
      total(wants, ware) + assembly.consumes(recipes, ware) <= draft.available(ware)
    }
}

pub spec fn can_supply(recipes: Recipes, draft: Draft, wants: [Lot]) -> Bool {
  opaque

  any assembly: Assembly { is_enough(recipes, draft, wants, assembly) }
}

// What the items of a declaration of this date ask for, each by the recipes that count for it.
pub spec data Asking { book: read RecipeBook, lines: [IncomingLine], date: time.Date }

pub spec fn asking_of(book: RecipeBook, draft: Draft) -> Asking {
  Asking { book, lines: draft.stock.lines, date: draft.date }
}

pub spec fn Asking.lot(self, entry: Entry) -> Lot {
  lot_of(counted_by(@book, @lines, @date, entry), entry)
}

pub spec fn Asking.lots(self, entries: [Entry]) -> [Lot] { entries.map(entry => @lot(entry)) }

pub spec fn Asking.count_from(self, entries: [Entry], name: LineName) -> Int {
  entries.sum(entry => if entry.source == name { @lot(entry).count } else { 0 })
}

// Says that the line that an item names is there, with the same goods, and has enough for all the
// items that name it.
pub spec fn names_fit(book: RecipeBook, draft: Draft, entries: [Entry]) -> Bool {
  asking = asking_of(book, draft)
  every entry in entries {
    entry.source is none
      or ((any line in draft.stock.lines { entry.source == line.name })
        and every at, line in draft.stock.lines {
          entry.source != line.name
            or (line.ware() == asking.lot(entry).ware
              and line.date <= draft.date
              and asking.count_from(entries, line.name) <= draft.left(at).quantity.units)
        })
  }
}

// Kits are assembled by the recipes of the declaration's date.
pub spec fn can_cover(book: RecipeBook, draft: Draft, entries: [Entry]) -> Bool {
  names_fit(book, draft, entries)
    and can_supply(book.on(draft.date), draft, asking_of(book, draft).lots(entries))
}

// What an item needs of a ware, once these kits have been traced to their components.
pub spec fn needed(recipes: Recipes, entry: Entry, assembly: Assembly, ware: Ware) -> Int {
  lot_of(recipes, entry).count_of(ware) + assembly.consumes(recipes, ware)
}

// Says that tracing an item this far leads to goods that don't convert. Either there's too much of
// them, or some are in stock in another unit, or they're kits that their recipe doesn't make
// exactly.
spec fn leads_to_snag(
  recipes: Recipes,
  stock: Stock,
  date: time.Date,
  entry: Entry,
  assembly: Assembly,
  lot: Lot,
) -> Bool {
  assembly.is_exact(recipes)
    and (every ware: Ware { needed(recipes, entry, assembly, ware) >= 0 })
    and 0 < lot.count <= needed(recipes, entry, assembly, lot.ware)
    and (lot.count > max_thousandths
      or stock.has_other_unit(lot.ware, date)
      or (recipes.is_kit(lot.ware.goods.product) and not recipes.assembles_exactly(lot)))
}

pub spec fn may_not_convert(recipes: Recipes, stock: Stock, date: time.Date, entry: Entry) -> Bool {
  opaque

  not opens_exactly(recipes, entry) or any assembly: Assembly {
    any lot: Lot { leads_to_snag(recipes, stock, date, entry, assembly, lot) }
  }
}
