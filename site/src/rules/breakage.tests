test "with no losses, the blanks are the order" {
  expect forecast(12, []) == some([12])
  expect forecast(12, [0, 0]) == some([12, 12, 12])
}

test "each loss is allowed for in whole pieces" {
  // 54 less 10% is 48.6, 57 less 5% is 54.15, and 59 less 2.5% is 57.5.
  expect forecast(48, [2.5, 5, 10]) == some([59, 57, 54, 48])
}

test "a loss is a share of what goes in, and not of what comes out" {
  expect forecast(100, [20]) == some([125, 100])
}

test "a single piece gets a spare for every loss" {
  expect forecast(1, [0.1, 0.1]) == some([3, 2, 1])
}

test "losses that would take over a million blanks are refused" {
  expect forecast(1, [99.9, 99.9]) == some([1_000_000, 1000, 1])
  expect forecast(2, [99.9, 99.9]) is none
  expect forecast(1_000_000, [0.1]) is none
}
