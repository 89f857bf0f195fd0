fn plates(counts: List<Amount>) -> Lot { Lot { piece: 1, quantity: 48, blanks: 57, counts } }

fn entered(counts: List<Amount>, at: Size, good: Int?) -> List<Amount> {
  var lot = plates(counts)
  lot.enter(at, good)
  lot.counts
}

test "counts are entered in turn, from 0 up to the one before" {
  expect entered([], 0, 57) == [57] and entered([], 0, 0) == [0]
  expect entered([], 0, each(58, -1, Int.max_value())) == []
  expect entered([], 1, 5) == []
  expect entered([55], 1, 55) == [55, 55] and entered([55], 1, 56) == [55]
}

test "a count is corrected to no less than the next, and only the last is cleared" {
  expect entered([55, 52], 0, 57) == [57, 52] and entered([55, 52], 0, 52) == [52, 52]
  expect entered([55, 52], 0, each(some(51), none)) == [55, 52]
  expect entered([55, 52], 1, none) == [55] and entered([55, 52], 2, none) == [55, 52]
}

test "a 0 ends the run, until it's corrected" {
  expect entered([29, 0], 2, 0) == [29, 0]
  expect entered([29, 0], 0, 0) == [0]
  expect entered(entered([29, 0], 1, 27), 2, 26) == [29, 27, 26]
}

test "what's expected is the last count, less the losses still to come" {
  losses: List<Loss> = [2, 5, 2, 2, 1.5]
  expect plates([]).expected(losses) == 48
  expect plates([56, 47]).expected(losses) == 44
  expect plates([56, 0]).expected(losses) == 0
  expect plates([56, 47, 47, 47, 46]).expected(losses) == 46
}
