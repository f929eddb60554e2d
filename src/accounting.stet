// What it means for write-offs to account for a declaration. Only claims use these.
part proofs/accounting

import time { Date }
import ./declarations { Declaration, Entry, Item }
import ./goods { ItemNumber, Lot, Need, Ware, total }
import ./recipes { RecipeBook, Recipes }
import ./stock { IncomingLine, Stock, WriteOff, quantity_taken, ware_taken }

// The goods on a line of a declaration, in their innermost unit.
pub spec fn lot_of(recipes: Recipes, entry: Entry) -> Lot {
  recipes.unpacked(entry.goods, entry.unit, entry.quantity.units)
}

pub spec fn opens_exactly(recipes: Recipes, entry: Entry) -> Bool {
  recipes.opens_exactly(entry.goods.product, entry.unit, entry.quantity.units)
}

// Says that a line of the stock is this item of this incoming declaration, unpacked by the
// recipes of its own date.
pub spec fn came_as(
  book: RecipeBook,
  line: IncomingLine,
  declaration: Declaration,
  entry: Entry,
) -> Bool {
  recipes = book.on(declaration.date)
  declaration.direction is :incoming
    and line.name.declaration == declaration.number
    and line.name.item == entry.number
    and line.date == declaration.date
    and line.declared_unit == entry.unit
    and line.brought.value == entry.value
    and opens_exactly(recipes, entry)
    and line.ware() == lot_of(recipes, entry).ware
    and line.brought.quantity.units == lot_of(recipes, entry).count
}

pub spec fn is_declared(book: RecipeBook, line: IncomingLine, declarations: [Declaration]) -> Bool {
  any declaration in declarations {
    any item in declaration.items { came_as(book, line, declaration, item.entry) }
  }
}

pub spec fn is_stocked(
  book: RecipeBook,
  lines: [IncomingLine],
  declaration: Declaration,
  entry: Entry,
) -> Bool {
  any line in lines { came_as(book, line, declaration, entry) }
}

// Every line is an incoming item, and every incoming item is a line.
pub spec fn holds_what_came(
  book: RecipeBook,
  lines: [IncomingLine],
  declarations: [Declaration],
) -> Bool {
  (every line in lines { is_declared(book, line, declarations) })
    and every declaration in declarations {
      declaration.direction is :outgoing
        or every item in declaration.items { is_stocked(book, lines, declaration, item.entry) }
    }
}

// Lines go by date, then by declaration number, and then by item number. None is there twice.
pub spec fn are_in_order(lines: [IncomingLine]) -> Bool {
  every later, line in lines {
    every at in 0..later { comes_before(lines[at], line) }
  }
}

spec fn comes_before(a: IncomingLine, b: IncomingLine) -> Bool {
  if a.date != b.date { return a.date < b.date }
  if a.name.declaration != b.name.declaration { return a.name.declaration < b.name.declaration }
  a.name.item < b.name.item
}

// A line came packed in its declared unit, and in each pack inside that.
pub spec fn came_packed_in(book: RecipeBook, line: IncomingLine, unit: Text) -> Bool {
  unit == line.declared_unit or book.packs_in(line.goods.product, line.declared_unit).has(unit)
}

// An item goes by its declaration's date, unless it names a line that has arrived, and is in a unit
// that the line came packed in.
pub spec fn day_that_counts(
  book: RecipeBook,
  lines: [IncomingLine],
  date: Date,
  entry: Entry,
) -> Date {
  if entry.source is some(name)
      and lines.find_last_where(line => line.name == name) is some(at)
      and lines[at].date <= date
      and came_packed_in(book, lines[at], entry.unit) {
    lines[at].date
  } else {
    date
  }
}

pub spec fn counted_by(
  book: RecipeBook,
  lines: [IncomingLine],
  date: Date,
  entry: Entry,
) -> Recipes {
  book.on(day_that_counts(book, lines, date, entry))
}

// The kits that were put together in the free zone for one item, inner ones included.
pub spec data Assembly { kits: List<Lot> }

pub spec fn assembly_of(kits: [Need]) -> Assembly { Assembly { kits: kits.map(kit => kit.lot()) } }

pub spec fn Assembly.is_exact(self, recipes: Recipes) -> Bool {
  every lot in @kits { lot.count > 0 and recipes.assembles_exactly(lot) }
}

// How much more of a ware goes into the kits than comes out as kits.
pub spec fn Assembly.consumes(self, recipes: Recipes, ware: Ware) -> Int {
  @kits.sum(lot => total(recipes.parts_of(lot), ware) - lot.count_of(ware))
}

// Says that of every ware, what's written off is exactly what left as the item or went into kits.
// So nothing is missing or over, and no other goods are taken.
pub spec fn balances(
  recipes: Recipes,
  lines: [IncomingLine],
  entry: Entry,
  write_offs: [WriteOff],
  assembly: Assembly,
) -> Bool {
  assembly.is_exact(recipes) and every ware: Ware {
    ware_taken(lines, write_offs, ware)
      == lot_of(recipes, entry).count_of(ware) + assembly.consumes(recipes, ware)
  }
}

// An item that names a line takes its own goods from that line, and nothing else.
pub spec fn keeps_to_name(lines: [IncomingLine], entry: Entry, write_offs: [WriteOff]) -> Bool {
  name = entry.source else return true
  every each in write_offs {
    each.line < lines.size
      and lines[each.line].name == name
      and lines[each.line].goods == entry.goods
  }
}

pub spec fn accounts_for_item(
  recipes: Recipes,
  lines: [IncomingLine],
  entry: Entry,
  write_offs: [WriteOff],
) -> Bool {
  opaque

  opens_exactly(recipes, entry)
    and keeps_to_name(lines, entry, write_offs)
    and any assembly: Assembly { balances(recipes, lines, entry, write_offs, assembly) }
}

pub spec fn of_item(write_offs: [WriteOff], number: ItemNumber) -> [WriteOff] {
  write_offs.filter(each => each.item == number)
}

// Every item is accounted for by its own write-offs and the recipes of its one day, and there are
// no other write-offs.
pub spec fn accounts_for(
  book: RecipeBook,
  lines: [IncomingLine],
  declaration: Declaration,
  write_offs: [WriteOff],
) -> Bool {
  (every item in declaration.items {
    accounts_for_item(
      counted_by(book, lines, declaration.date, item.entry),
      lines,
      item.entry,
      of_item(write_offs, item.entry.number),
    )
  })
    and every each in write_offs {
      any item in declaration.items { item.entry.number == each.item }
    }
}

// Says that the write-offs leave nothing on any earlier line of the same goods as this one.
pub spec fn empties_older(stock: Stock, write_offs: [WriteOff], line: Int) -> Bool {
  0 <= line < stock.lines.size and every at in 0..line {
    stock.lines[at].goods != stock.lines[line].goods
      or quantity_taken(write_offs, at) == stock.left[at].quantity.units
  }
}

// `stock` is as it was before the write-offs.
pub spec fn takes_oldest_first(
  stock: Stock,
  declaration: Declaration,
  write_offs: [WriteOff],
) -> Bool {
  every item in declaration.items {
    item.entry.source is not none or every each in write_offs {
      each.item != item.entry.number or empties_older(stock, write_offs, each.line)
    }
  }
}

// Says that a write-off has just the line, the goods, the quantity and the value of a W line.
pub spec fn says(
  book: RecipeBook,
  lines: [IncomingLine],
  date: Date,
  written: Entry,
  write_off: WriteOff,
) -> Bool {
  recipes = counted_by(book, lines, date, written)
  write_off.line < lines.size
    and written.source == lines[write_off.line].name
    and written.value == write_off.amount.value
    and opens_exactly(recipes, written)
    and lot_of(recipes, written).ware == lines[write_off.line].ware()
    and lot_of(recipes, written).count == write_off.amount.quantity.units
}

// There's a write-off for each of the item's W lines, in their order, and no other.
pub spec fn item_is_as_written(
  book: RecipeBook,
  lines: [IncomingLine],
  date: Date,
  item: Item,
  write_offs: [WriteOff],
) -> Bool {
  opaque

  write_offs.size == item.write_offs.size and every at, written in item.write_offs {
    says(book, lines, date, written.entry, write_offs[at])
  }
}

pub spec fn is_as_written(
  book: RecipeBook,
  lines: [IncomingLine],
  declaration: Declaration,
  write_offs: [WriteOff],
) -> Bool {
  every item in declaration.items {
    item_is_as_written(book, lines, declaration.date, item, of_item(write_offs, item.entry.number))
  }
}
