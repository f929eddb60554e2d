// Finds and words a run's warnings, which change no figure and no exit code. There are two kinds:
// a write-off that may have counted old packs at a new size, and a line with value but no goods.
part proofs/warnings

import time { Date }
import ./accounting {
  Assembly, assembly_of, balances, counted_by, is_counted_through, mixes_sizes, of_item, opens,
}
import ./counting { recipes_for }
import ./declarations { Entry }
import ./goods { ItemNumber, Need, Ware }
import ./recipes { RecipeBook, Recipes }
import ./stock { Completed, IncomingLine, Stock, WriteOff, is_by }
import ./tracing

// A line for each warning, for both the screen and the statement.
pub fn text(book: RecipeBook, stock: Stock, until: Date?) -> Text {
  var out = ""
  for done in stock.completed {
    for doubt in doubts(book, stock, done) {
      line = stock.lines[doubt.write_off.line]
      out.add(
        "warning: {done.declaration.number} item {doubt.write_off.item} takes from {line.name}, "
          + "whose {doubt.unit} was another size\n"
      )
    }
  }

  remaining = stock.left_at(until)
  for at in value_without_goods(stock, until) {
    (line, left) = (stock.lines[at], remaining[at])
    out.add("warning: {line.name} has no goods left, but is still worth {left.value}\n")
  }

  out
}

// Returns the positions of the lines that end a day with no goods left, but still have some value.
fn value_without_goods(stock: Stock, until: Date?) -> List<Size> {
  claim every later, line in result {
    line < stock.lines.size and every at in 0..later { result[at] < line }
  }

  // No value stays behind unnoticed once all that a line brought in has been written off.
  claim every at, line in stock.lines {
    result.has(at)
      == (is_by(line.date, until)
        and stock.quantity_gone(at, until) == line.brought.quantity.units
        and stock.value_gone(at, until) != line.brought.value.units)
  }

  var found = List<Size>()
  for at, left in stock.left_at(until) {
    if left.quantity == 0 and left.value > 0 { found.push(at) }
  }

  found
}

// Returns the packs that an item's goods are counted through, if these kits were assembled for it.
fn packs_counted(recipes: Recipes, entry: Entry, kits: [Need]) -> Set<Ware> {
  claim every pack: Ware {
    result.has(pack) == is_counted_through(recipes, entry, assembly_of(kits), pack)
  }

  var wares = kits.flat_map(kit => recipes.listed(kit.goods))
  wares.push(entry.need().ware())
  var packs = Set<Ware>()
  for at, ware in wares {
    invariant every pack: Ware {
      packs.has(pack) == any each in wares[..at] { opens(recipes.book, each, pack) }
    }

    packs.extend(recipes.book.packs_of(ware.goods, ware.unit))
  }

  packs
}

// Returns the outermost of the counted packs that a line came in, if that was another size. It
// never is for an item that's counted by its named line's date, since the two days are then the
// same.
fn doubtful_pack(recipes: Recipes, counted: Set<Ware>, line: IncomingLine) -> Text? {
  claim every unit: Text {
    (result == unit) == mixes_sizes(recipes, counted, line, unit)
  }

  packs = recipes.book.packs_of(line.goods, line.declared_unit)
  unit = packs[try packs.find_where(pack => counted.has(pack))].unit
  is_resized = recipes.book.is_resized(line.goods.product, unit, line.date, recipes.day)
  if is_resized { unit } else { none }
}

// `unit` is the pack that the write-off may have counted at the wrong size.
data Doubt { write_off: WriteOff, unit: Text }

fn item_doubts(
  recipes: Recipes,
  lines: [IncomingLine],
  entry: Entry,
  write_offs: [WriteOff],
) -> List<Doubt> {
  claim are_doubts(recipes, lines, entry, write_offs, result)
  claim every doubt in result { write_offs.has(doubt.write_off) }

  kits = tracing.kits_assembled(recipes, lines, entry, write_offs) catch _ {
    panic("a completed item's write-offs cover it")
  }

  counted = packs_counted(recipes, entry, kits)
  found = write_offs.filter_map(write_off => {
    Doubt { write_off, unit: try doubtful_pack(recipes, counted, lines[write_off.line]) }
  })

  proof are_witnesses(recipes, lines, entry, write_offs, found, assembly_of(kits), counted)
  found
}

// Returns the write-offs that the desk has to look at, in the order of their W lines.
fn doubts(book: RecipeBook, stock: Stock, done: Completed) -> List<Doubt> {
  claim every doubt in result { done.write_offs.has(doubt.write_off) }
  claim if done.declaration.came_with_w_lines() or not book.has_dated_packs {
    result.is_empty()
  } else {
    every item in done.declaration.items { has_its_doubts(book, stock, done, item.entry, result) }
  }

  declaration = done.declaration
  if not book.has_dated_packs or declaration.came_with_w_lines() { return [] }
  by_item = done.write_offs.group_by(write_off => write_off.item)
  var found = List<Doubt>()
  for at, item in declaration.items {
    invariant every doubt in found {
      done.write_offs.has(doubt.write_off) and any before in 0..at {
        declaration.items[before].entry.number == doubt.write_off.item
      }
    }

    invariant every before in declaration.items[..at] {
      has_its_doubts(book, stock, done, before.entry, found)
    }

    write_offs =
      by_item.get(item.entry.number) else panic("every item of a completed declaration is covered")
    recipes = recipes_for(book, stock, declaration.date, item.entry)
    added = item_doubts(recipes, stock.lines, item.entry, write_offs)
    prove write_offs == of_item(done.write_offs, item.entry.number)
    proof adds_to_one_item(found, added, item.entry.number)
    found.append(added)
  }

  found
}

// Says that an item's doubts are just its write-offs that mix sizes, given the kits that were
// assembled for it.
spec fn are_doubts_given(
  recipes: Recipes,
  lines: [IncomingLine],
  entry: Entry,
  write_offs: [WriteOff],
  found: [Doubt],
  assembly: Assembly,
  counted: Set<Ware>,
) -> Bool {
  balances(recipes, lines, entry, write_offs, assembly)
    and (every pack: Ware {
      counted.has(pack) == is_counted_through(recipes, entry, assembly, pack)
    })
    and every doubt: Doubt {
      found.has(doubt)
        == (write_offs.has(doubt.write_off)
          and doubt.write_off.line < lines.size
          and mixes_sizes(recipes, counted, lines[doubt.write_off.line], doubt.unit))
    }
}

spec fn are_doubts(
  recipes: Recipes,
  lines: [IncomingLine],
  entry: Entry,
  write_offs: [WriteOff],
  found: [Doubt],
) -> Bool {
  opaque

  any assembly: Assembly {
    any counted: Set<Ware> {
      are_doubts_given(recipes, lines, entry, write_offs, found, assembly, counted)
    }
  }
}

spec fn doubts_of(found: [Doubt], number: ItemNumber) -> [Doubt] {
  found.filter(doubt => doubt.write_off.item == number)
}

spec fn has_its_doubts(
  book: RecipeBook,
  stock: Stock,
  done: Completed,
  entry: Entry,
  found: [Doubt],
) -> Bool {
  are_doubts(
    counted_by(book, stock.lines, done.declaration.date, entry),
    stock.lines,
    entry,
    of_item(done.write_offs, entry.number),
    doubts_of(found, entry.number),
  )
}

// So `doubts` misses none by not looking when no pack has a dated recipe.
pub proof fn undated_packs_never_mix(
  recipes: Recipes,
  counted: Set<Ware>,
  line: IncomingLine,
  unit: Text,
) {
  require not recipes.book.has_dated_packs
  claim not mixes_sizes(recipes, counted, line, unit)
}
