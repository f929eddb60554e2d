// Finds and words a run's warnings, which change no figure and no exit code. There are two kinds:
// a write-off that may have counted old packs at a new size, and a line with value but no goods.
import time { Date }
import ./accounting { Assembly, assembly_of, counted_by, of_item }
import ./counting { recipes_for }
import ./declarations { Entry }
import ./goods { Need, Ware }
import ./mixing { for_item, is_counted_through, mixes_sizes, opens, warns_of_each_mix }
import ./recipes { RecipeBook, Recipes }
import ./stock { Completed, IncomingLine, Stock, WriteOff, is_by }
import ./tracing

// A line for each warning, for both the screen and the statement.
pub fn text(book: RecipeBook, stock: Stock, until: Date?) -> Text {
  var out = ""
  for done in stock.completed {
    for warning in about_sizes(book, stock, done) {
      line = stock.lines[warning.write_off.line]
      out.add(
        "warning: {done.declaration.number} item {warning.write_off.item} takes from {line.name}, "
          + "whose {warning.unit} was another size\n"
      )
    }
  }

  remaining = stock.left_at(until)
  for at in value_without_goods(stock, until) {
    (line, left) = (stock.lines[at], remaining[at])
    out.add("warning: {line.name} has no goods left, but is still worth {left.value}\n")
  }

  out
}

// Returns the positions of the lines that end a day with no goods left, but still have some value.
fn value_without_goods(stock: Stock, until: Date?) -> List<Size> {
  claim every later, line in result {
    line < stock.lines.size and every at in 0..later { result[at] < line }
  }

  // No value stays behind unnoticed once all that a line brought in has been written off.
  claim every at, line in stock.lines {
    result.has(at)
      == (is_by(line.date, until)
        and stock.quantity_gone(at, until) == line.brought.quantity.units
        and stock.value_gone(at, until) != line.brought.value.units)
  }

  var found = List<Size>()
  for at, left in stock.left_at(until) {
    if left.quantity == 0 and left.value > 0 { found.push(at) }
  }

  found
}

// `unit` is the pack that the write-off may have counted at the wrong size.
pub data SizeWarning { write_off: WriteOff, unit: Text }

// Returns a declaration's warnings about sizes, in the order of its W lines.
fn about_sizes(book: RecipeBook, stock: Stock, done: Completed) -> List<SizeWarning> {
  claim every warning in result { done.write_offs.has(warning.write_off) }

  // If this run matched it, each write-off that mixes sizes is warned of, and no other.
  claim if done.declaration.came_with_w_lines() or not book.has_dated_packs {
    result.is_empty()
  } else {
    every item in done.declaration.items {
      warns_of_each_mix(
        counted_by(book, stock.lines, done.declaration.date, item.entry),
        stock.lines,
        item.entry,
        of_item(done.write_offs, item.entry.number),
        for_item(result, item.entry.number),
      )
    }
  }

  declaration = done.declaration
  if not book.has_dated_packs or declaration.came_with_w_lines() { return [] }
  by_item = done.write_offs.group_by(write_off => write_off.item)
  var found = List<SizeWarning>()
  for at, item in declaration.items {
    invariant every warning in found {
      done.write_offs.has(warning.write_off) and any before in 0..at {
        declaration.items[before].entry.number == warning.write_off.item
      }
    }

    invariant every before in declaration.items[..at] {
      warns_of_each_mix(
        counted_by(book, stock.lines, declaration.date, before.entry),
        stock.lines,
        before.entry,
        of_item(done.write_offs, before.entry.number),
        for_item(found, before.entry.number),
      )
    }

    write_offs =
      by_item.get(item.entry.number) else panic("every item of a completed declaration is covered")
    recipes = recipes_for(book, stock, declaration.date, item.entry)
    added = about_item(recipes, stock.lines, item.entry, write_offs)
    prove write_offs == of_item(done.write_offs, item.entry.number)
    proof mixing.adds_to_one_item(found, added, item.entry.number)
    found.append(added)
  }

  found
}

fn about_item(
  recipes: Recipes,
  lines: [IncomingLine],
  entry: Entry,
  write_offs: [WriteOff],
) -> List<SizeWarning> {
  claim warns_of_each_mix(recipes, lines, entry, write_offs, result)
  claim every warning in result { write_offs.has(warning.write_off) }

  kits = tracing.kits_assembled(recipes, lines, entry, write_offs) catch _ {
    panic("a completed item's write-offs cover it")
  }

  counted = packs_counted(recipes, entry, kits)
  item: ProofOnly<Entry> = proof_only(entry)
  assembly: ProofOnly<Assembly> = proof_only(assembly_of(kits))
  found = write_offs.filter_map(write_off => {
    unit = try resized_pack(recipes, counted, lines[write_off.line], item, assembly)
    SizeWarning { write_off, unit }
  })

  proof mixing.is_witness(recipes, lines, entry, write_offs, found, assembly)
  found
}

// Returns the packs that an item's goods are counted through, if these kits were assembled for it.
fn packs_counted(recipes: Recipes, entry: Entry, kits: [Need]) -> Set<Ware> {
  claim every pack: Ware {
    result.has(pack) == is_counted_through(recipes, entry, assembly_of(kits), pack)
  }

  var wares = kits.flat_map(kit => recipes.listed(kit.goods))
  wares.push(entry.need().ware())
  var packs = Set<Ware>()
  for at, ware in wares {
    invariant every pack: Ware {
      packs.has(pack) == any each in wares[..at] { opens(recipes.book, each, pack) }
    }

    packs.extend(recipes.book.packs_of(ware.goods, ware.unit))
  }

  packs
}

// Returns the outermost of the counted packs that a line came in, if that was another size. It
// never is for an item that's counted by its named line's date, since the two days are then the
// same.
fn resized_pack(
  recipes: Recipes,
  counted: Set<Ware>,
  line: IncomingLine,
  entry: ProofOnly<Entry>,
  assembly: ProofOnly<Assembly>,
) -> Text? {
  proved require every pack: Ware {
    counted.has(pack) == is_counted_through(recipes, entry, assembly, pack)
  }

  claim every unit: Text {
    (result == unit) == mixes_sizes(recipes, entry, assembly, line, unit)
  }

  packs = recipes.book.packs_of(line.goods, line.declared_unit)
  outermost = try packs.find_where(pack => counted.has(pack))
  unit = packs[outermost].unit
  spec units = recipes.book.packs_in(line.goods.product, line.declared_unit)
  prove units[outermost] == unit
  prove is_counted_through(recipes, entry, assembly, Ware { goods: line.goods, unit })
  prove every outer in 0..outermost {
    not is_counted_through(recipes, entry, assembly, Ware { goods: line.goods, unit: units[outer] })
  }

  is_resized = recipes.book.is_resized(line.goods.product, unit, line.date, recipes.day)
  if is_resized { unit } else { none }
}
