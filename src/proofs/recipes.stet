part of recipes

pub proof fn counts_add_up(recipes: Recipes, product: Text, unit: Text, a: Int, b: Int, both: Int) {
  decreases recipes.book.ranks.get(Pack { product, unit }) else 0
  require 0 <= a and 0 <= b and a + b <= both
  claim 0 <= recipes.inner_count(product, unit, a)
  claim recipes.inner_count(product, unit, a) + recipes.inner_count(product, unit, b)
    <= recipes.inner_count(product, unit, both)

  if recipes.inside(Pack { product, unit }) is some(inside) {
    counts_add_up(
      recipes,
      product,
      inside.unit,
      times(a, inside),
      times(b, inside),
      times(both, inside),
    )
  }
}

// Making kits in two batches takes no more than making them in one.
pub proof fn parts_add_up(recipes: Recipes, kit: Ware, a: Int, b: Int, ware: Ware) {
  require 0 <= a and 0 <= b
  claim 0 <= total(recipes.parts_of(Lot { ware: kit, count: a }), ware)
  claim total(recipes.parts_of(Lot { ware: kit, count: a }), ware)
      + total(recipes.parts_of(Lot { ware: kit, count: b }), ware)
    <= total(recipes.parts_of(Lot { ware: kit, count: a + b }), ware)

  if recipes.kit(kit.goods.product) is some(recipe) {
    prove every part in recipe.components {
      0 <= recipes.part_of(Lot { ware: kit, count: a }, part).count_of(ware)
        and recipes.part_of(Lot { ware: kit, count: a }, part).count_of(ware)
            + recipes.part_of(Lot { ware: kit, count: b }, part).count_of(ware)
          <= recipes.part_of(Lot { ware: kit, count: a + b }, part).count_of(ware)
    } by {
      counts_add_up(
        recipes,
        part.product,
        part.per_kit.unit,
        times(a, part.per_kit),
        times(b, part.per_kit),
        times(a + b, part.per_kit),
      )
    }
  }
}

// A product's stock is counted in the same unit on every day.
pub proof fn unit_never_changes(book: RecipeBook, product: Text, unit: Text, a: Date, b: Date) {
  decreases book.ranks.get(Pack { product, unit }) else 0
  claim book.on(a).inner_unit(product, unit) == book.on(b).inner_unit(product, unit)

  if book.packs.get(Pack { product, unit }) is some(sizes) {
    unit_never_changes(book, product, sizes.first.unit, a, b)
  }
}
