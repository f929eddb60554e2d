import ./tests/samples { january }

test "a change holds from its own day until the next, whatever order they were given in" {
  sizes = Timeline.new(24, Map.of_pairs([(january(5), 12), (january(3), 20)]))
  expect [1, 2, 3, 4, 5, 31].map(day => sizes.on(january(day))) == [24, 24, 20, 20, 12, 12]
}

test "with no changes, the first value holds on every day" (day: Date) {
  expect Timeline.new(24, Map<Date, Int>()).on(day) == 24
}
