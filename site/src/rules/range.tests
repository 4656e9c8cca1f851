test "an income that equals the limit is within it" {
  expect Range.exactly(1000).against(1000) == :likely
  expect Range.exactly(1001).against(1000) == :unlikely
  expect Range.dollars(5, 10).against(1000) == :likely
  expect Range.dollars(10, 15).against(1000) == :undecided
}

test "a range with no upper end is never likely" {
  expect Range.at_least(0).against(1000) == :undecided
  expect Range.at_least(1001).against(1000) == :unlikely
}

test "ranges add up end by end" {
  expect total([]) == Range.exactly(0)
  expect total([Range.dollars(1, 2), Range.dollars(10, 30)]) == Range.dollars(11, 32)
  expect total([Range.dollars(1, 2), Range.at_least(50)]) == Range.at_least(150)
}
