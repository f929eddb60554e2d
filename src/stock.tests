import ./tests/samples { january, outgoing }

fn tea(name: Str, arrival: Int, quantity: Quantity, value: Value) -> IncomingLine {
  IncomingLine {
    name: LineName { declaration: name, item: 1 },
    date: january(arrival),
    goods: Goods { product: "TEA", origin: "IN" },
    declared_unit: "BOX",
    unit: "BOX",
    brought: Amount { quantity, value },
  }
}

fn leaving_on(number: Int) -> Declaration {
  declarations.parse(outgoing("OUT", "{january(number)}", ["1 TEA IN 1 BOX"]))[0]
}

fn write_off(line: Size, quantity: Quantity, value: Value) -> WriteOff {
  WriteOff { item: 1, line, amount: Amount { quantity, value } }
}

test "a completed declaration comes off what's left, even on the day of arrival" {
  var stock = Stock.new([tea("A", 1, 10, 100), tea("B", 5, 4, 60)])
  stock.complete(leaving_on(5), [write_off(0, 3, 30), write_off(1, 4, 60), write_off(0, 1, 10)])
  expect stock.left == [Amount { quantity: 6, value: 60 }, Amount { quantity: 0, value: 0 }]
  expect stock.completed.size == 1
}

test "one write-off that doesn't fit stops them all" {
  var stock = Stock.new([tea("A", 1, 10, 100), tea("B", 5, 4, 60)])
  first = write_off(0, 6, 60)
  expect stock.complete(leaving_on(4), [first, write_off(1, 1, 15)]) fails Misfit {
    line: 1,
    reason: :not_arrived,
  }

  expect stock.complete(leaving_on(5), [
    first,
    each(write_off(0, 4.001, 1), write_off(0, 1, 40.01)),
  ]) fails Misfit { line: 0, reason: :overdrawn }
  expect stock.left == stock.lines.map(line => line.brought) and stock.completed.is_empty()
}

test "what was left at the end of a day takes in that day's goods, and none that move later" {
  var stock = Stock.new([tea("A", 2, 10, 100), tea("B", 5, 4, 60)])

  // An earlier run's declarations are entered first, so these needn't be in date order.
  stock.complete(leaving_on(6), [write_off(0, 3, 30), write_off(1, 4, 60), write_off(0, 1, 11)])
  stock.complete(leaving_on(3), [write_off(0, 2, 20)])
  expect stock.left_at(january(1)).is_empty()
  expect stock.left_at(january(2)) == [Amount { quantity: 10, value: 100 }]
  expect stock.left_at(january(each(3, 4))) == [Amount { quantity: 8, value: 80 }]
  expect stock.left_at(january(5))
    == [Amount { quantity: 8, value: 80 }, Amount { quantity: 4, value: 60 }]
  expect stock.left_at(january(6)) == stock.left and stock.left_at(none) == stock.left
}

fn boxes(quantity: Quantity) -> Need {
  Need { goods: Goods { product: "TEA", origin: "IN" }, quantity, unit: "BOX" }
}

test "the oldest line of the same goods goes first" {
  ceylon = IncomingLine { ..tea("LK", 2, 9, 90), goods: Goods { product: "TEA", origin: "LK" } }
  stock = Stock.new([tea("A", 1, 10, 100), ceylon, tea("B", 3, 4, 60), tea("late", 9, 5, 50)])
  var draft = Draft.new(stock, january(8))
  expect draft.take_oldest(1, boxes(11)) == 0
  expect draft.take_oldest(1, boxes(5)) == 2
  expect draft.write_offs == [write_off(0, 10, 100), write_off(2, 1, 15), write_off(2, 3, 45)]
}

test "a later declaration starts where the one before stopped" {
  var stock = Stock.new([tea("A", 1, 10, 100), tea("B", 1, 4, 60), tea("C", 1, 1, 7)])
  stock.complete(leaving_on(2), [write_off(0, 10, 100), write_off(2, 1, 7)])
  var draft = Draft.new(stock, january(2))
  expect draft.take_oldest(1, boxes(5)) == 1 and draft.write_offs == [write_off(1, 4, 60)]
}

test "an older line in another unit isn't passed over" {
  stock = Stock.new([IncomingLine { ..tea("A", 1, 10, 100), unit: "KG" }, tea("B", 2, 4, 60)])
  var draft = Draft.new(stock, january(2))
  expect draft.take_oldest(1, boxes(1)) fails Misfit { line: 0, reason: :other_unit }
}

test "a value that doesn't divide is shared to the fils" {
  stock = Stock.new([tea("A", 1, 3, 100)])
  var draft = Draft.new(stock, january(1))
  for _ in 0..3 { draft.take_from(1, boxes(1), 0) }
  expect draft.write_offs.map(each => each.amount.value) == [33.33, 33.34, 33.33]
}

test "the largest quantity and value don't overflow" {
  stock = Stock.new([tea("A", 1, 99_999_999_999.999, 999_999_999_999.99)])
  var draft = Draft.new(stock, january(1))
  draft.take_from(1, boxes(0.001), 0)
  expect draft.left(0) == Amount { quantity: 99_999_999_999.998, value: 999_999_999_999.98 }
}
