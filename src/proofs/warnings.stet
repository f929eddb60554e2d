part of warnings

proof fn are_witnesses(
  recipes: Recipes,
  lines: [IncomingLine],
  entry: Entry,
  write_offs: [WriteOff],
  found: [Doubt],
  assembly: Assembly,
  counted: Set<Ware>,
) {
  require are_doubts_given(recipes, lines, entry, write_offs, found, assembly, counted)
  claim are_doubts(recipes, lines, entry, write_offs, found)
}

// Adding one item's doubts leaves those of the other items alone.
proof fn adds_to_one_item(before: [Doubt], added: [Doubt], number: ItemNumber) {
  require every each in before { each.write_off.item != number }
  require every each in added { each.write_off.item == number }
  claim doubts_of(before + added, number) == added
  claim every other: ItemNumber {
    other == number or doubts_of(before + added, other) == doubts_of(before, other)
  }
}
