// What it means for a write-off to mix two sizes of a pack, and so to be warned of. Only claims use
// these.
part proofs/mixing

import ./accounting { Assembly, balances }
import ./declarations { Entry }
import ./goods { ItemNumber, Ware }
import ./recipes { RecipeBook, Recipes }
import ./stock { IncomingLine, WriteOff }
import ./warnings { SizeWarning }

// Says that an item has a warning for each of its write-offs that mixes sizes, and no other.
// `assembly` is the kits that its write-offs show to have been put together for it.
pub spec fn warns_of_each_mix(
  recipes: Recipes,
  lines: [IncomingLine],
  entry: Entry,
  write_offs: [WriteOff],
  found: [SizeWarning],
) -> Bool {
  opaque

  any assembly: Assembly {
    balances(recipes, lines, entry, write_offs, assembly) and every warning: SizeWarning {
      found.has(warning)
        == (write_offs.has(warning.write_off)
          and warning.write_off.line < lines.size
          and mixes_sizes(recipes, entry, assembly, lines[warning.write_off.line], warning.unit))
    }
  }
}

pub spec fn for_item(found: [SizeWarning], number: ItemNumber) -> [SizeWarning] {
  found.filter(warning => warning.write_off.item == number)
}

// Says that of the packs that a line came in, a unit is the outermost that the item is counted
// through, and that it or one inside it had another size on the line's date than it's counted at.
pub spec fn mixes_sizes(
  recipes: Recipes,
  entry: Entry,
  assembly: Assembly,
  line: IncomingLine,
  unit: Text,
) -> Bool {
  (book, product) = (recipes.book, line.goods.product)
  packs = book.packs_in(product, line.declared_unit)
  book.any_differ(product, book.packs_in(product, unit), line.date, recipes.day)
    and any at in 0..packs.size {
      packs[at] == unit
        and is_counted_through(recipes, entry, assembly, Ware { goods: line.goods, unit })
        and every outer in 0..at {
          not is_counted_through(recipes, entry, assembly, Ware {
            goods: line.goods,
            unit: packs[outer],
          })
        }
    }
}

// An item's goods are counted through its own unit, the unit of each component that it's traced to,
// and the packs inside those.
pub spec fn is_counted_through(
  recipes: Recipes,
  entry: Entry,
  assembly: Assembly,
  pack: Ware,
) -> Bool {
  opens(recipes.book, Ware { goods: entry.goods, unit: entry.unit }, pack)
    or any kit in assembly.kits {
      any part in recipes.listed(kit.ware.goods) { opens(recipes.book, part, pack) }
    }
}

// Says that a pack is this ware's unit, or is inside that.
pub spec fn opens(book: RecipeBook, ware: Ware, pack: Ware) -> Bool {
  ware.goods == pack.goods and book.packs_in(ware.goods.product, ware.unit).has(pack.unit)
}
