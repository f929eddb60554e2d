part of mixing

pub proof fn is_witness(
  recipes: Recipes,
  lines: [IncomingLine],
  entry: Entry,
  write_offs: [WriteOff],
  found: [SizeWarning],
  assembly: Assembly,
) {
  require balances(recipes, lines, entry, write_offs, assembly)
  require every warning: SizeWarning {
    found.has(warning)
      == (write_offs.has(warning.write_off)
        and warning.write_off.line < lines.size
        and mixes_sizes(recipes, entry, assembly, lines[warning.write_off.line], warning.unit))
  }

  claim warns_of_each_mix(recipes, lines, entry, write_offs, found)
}

// Adding one item's warnings leaves those of the other items alone.
pub proof fn adds_to_one_item(before: [SizeWarning], added: [SizeWarning], number: ItemNumber) {
  require every each in before { each.write_off.item != number }
  require every each in added { each.write_off.item == number }
  claim for_item(before + added, number) == added
  claim every other: ItemNumber {
    other == number or for_item(before + added, other) == for_item(before, other)
  }
}

// So `warnings.about_sizes` misses none by not looking when no pack has a dated recipe.
pub proof fn undated_packs_never_mix(
  recipes: Recipes,
  entry: Entry,
  assembly: Assembly,
  line: IncomingLine,
  unit: Text,
) {
  require not recipes.book.has_dated_packs
  claim not mixes_sizes(recipes, entry, assembly, line, unit)
}
