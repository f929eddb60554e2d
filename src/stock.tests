fn day(number: Int) -> time.Date { time.Date.of(2027, 1, number) else panic("it's in January") }

fn tea(name: Str, arrival: Int, quantity: Quantity, value: Value) -> IncomingLine {
  IncomingLine {
    name: LineName { declaration: name, item: 1 },
    date: day(arrival),
    goods: Goods { product: "TEA", origin: "IN" },
    unit: "BOX",
    brought: Amount { quantity, value },
  }
}

fn leaving_on(number: Int) -> Declaration {
  Declaration { number: "OUT", direction: :outgoing, date: day(number), trader: "T", header: "" }
}

fn write_off(line: Size, quantity: Quantity, value: Value) -> WriteOff {
  WriteOff { item: 1, line, amount: Amount { quantity, value } }
}

test "a completed declaration comes off what's left, even on the day of arrival" {
  var stock = Stock.new([tea("A", 1, 10, 100), tea("B", 5, 4, 60)])
  stock.complete(leaving_on(5), [write_off(0, 3, 30), write_off(1, 4, 60), write_off(0, 1, 10)])
  expect stock.left == [Amount { quantity: 6, value: 60 }, Amount { quantity: 0, value: 0 }]
  expect stock.completed.size == 1
}

test "one write-off that doesn't fit stops them all" {
  var stock = Stock.new([tea("A", 1, 10, 100), tea("B", 5, 4, 60)])
  first = write_off(0, 6, 60)
  expect stock.complete(leaving_on(4), [first, write_off(1, 1, 15)]) fails Misfit {
    line: 1,
    reason: :not_arrived,
  }

  expect stock.complete(leaving_on(5), [
    first,
    each(write_off(0, 4.001, 1), write_off(0, 1, 40.01)),
  ]) fails Misfit { line: 0, reason: :overdrawn }
  expect stock.left == stock.lines.map(line => line.brought) and stock.completed.is_empty()
}
