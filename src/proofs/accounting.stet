part of accounting

pub proof fn is_witness(
  recipes: Recipes,
  lines: [IncomingLine],
  entry: Entry,
  write_offs: [WriteOff],
  assembly: Assembly,
) {
  require opens_exactly(recipes, entry) and keeps_to_name(lines, entry, write_offs)
  require balances(recipes, lines, entry, write_offs, assembly)
  claim accounts_for_item(recipes, lines, entry, write_offs)
}

// Adding one item's write-offs leaves those of the other items alone.
pub proof fn adds_to_one_item(before: [WriteOff], added: [WriteOff], number: ItemNumber) {
  require every each in before { each.item != number }
  require every each in added { each.item == number }
  claim of_item(before + added, number) == added
  claim every other: ItemNumber {
    other == number or of_item(before + added, other) == of_item(before, other)
  }
}
