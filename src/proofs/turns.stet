part of turns

pub proof fn completing_keeps_turns(
  book: RecipeBook,
  before: Stock,
  refused: [Refused],
  done: Completed,
  after: Stock,
) {
  require were_settled_in_turn(book, before, refused)
  require is_still_to_come(done.declaration, before, refused)
  require not done.declaration.came_with_w_lines()
  require after.lines == before.lines and after.completed == before.completed + [done]
  require takes_oldest_first(before, done.declaration, done.write_offs)
  claim were_settled_in_turn(book, after, refused)

  prove ahead_of(done.declaration, after.completed) == before.completed
}

pub proof fn refusing_keeps_turns(
  book: RecipeBook,
  stock: Stock,
  refused: [Refused],
  refusal: Refused,
) {
  require were_settled_in_turn(book, stock, refused)
  require is_still_to_come(refusal.declaration, stock, refused)
  require is_justified(book, stock, refusal.declaration, refusal.reasons)
  claim were_settled_in_turn(book, stock, refused + [refusal])
}

pub proof fn naming_keeps_turns(
  book: RecipeBook,
  stock: Stock,
  before: [Refused],
  after: [Refused],
) {
  require were_settled_in_turn(book, stock, before)
  require after.size == before.size
    and every at, refusal in before { are_alike(refusal, after[at]) }
  claim were_settled_in_turn(book, stock, after)
  claim every given: Declaration {
    after.count(refusal => refusal.declaration == given)
      == before.count(refusal => refusal.declaration == given)
  }
}
