import ./tests/helpers { continues, new_from }

test "each copy starts on the rung with its number" {
  placement = Placement.new(3)
  expect placement.holders == [0, 1, 2] and placement.rungs == [0, 1, 2]
}

test "copies trade rungs across the chosen gaps" {
  var placement = Placement.new(4)
  expect placement.swap_across([true, false, true])
    == [Swap { gap: 0, heated: 0, cooled: 1 }, Swap { gap: 2, heated: 2, cooled: 3 }]
  expect placement.swap_across([false, true, false]) == [Swap { gap: 1, heated: 0, cooled: 3 }]
  expect placement.holders == [1, 3, 0, 2] and placement.rungs == [2, 0, 3, 1]
}

test "nobody moves if no gap is chosen" {
  var placement = Placement.new(3)
  expect placement.swap_across([false, false]).is_empty()
  expect placement.holders == [0, 1, 2]
}

test spread {
  2, 2 => [0, 1]
  2, 7 => [0, 6]
  3, 5 => [0, 2, 4]
  4, 4 => [0, 1, 2, 3]
  4, 6 => [0, 2, 3, 5]
}

test "of two rungs that are equally near, the colder is taken" {
  expect spread(3, over: 4) == [0, 1, 3]
  expect spread(5, over: 7) == [0, 1, 3, 4, 6]
}

test "the longest ladders are spread exactly" {
  expect spread(257, over: 1 << 56)[255] == 255 * (1 << 48) - 1
}

test "new copies fill the empty rungs, coldest first, each from the nearest old copy below it" {
  var placement = Placement.on([1, 0, 2])
  origins = placement.grow(6)
  expect placement.holders == [1, 3, 0, 4, 5, 2] and placement.rungs == [2, 0, 5, 1, 3, 4]
  expect origins[..3] == [continues(0), continues(1), continues(2)]
  expect origins[3..] == [new_from(1), new_from(0), new_from(0)]
}

test "growing to the same size moves nobody" {
  var placement = Placement.on([1, 0, 2])
  expect placement.grow(3) == [continues(0), continues(1), continues(2)]
  expect placement.holders == [1, 0, 2]
}

test "the copies that stay are renumbered in the order of their old numbers" {
  var placement = Placement.on([3, 1, 4, 0, 2])
  expect placement.shrink(3) == [continues(2), continues(3), continues(4)]
  expect placement.holders == [1, 2, 0] and placement.rungs == [2, 0, 1]
}

test "shrinking to two keeps the copies on the ends" {
  var placement = Placement.on([1, 3, 2, 0])
  expect placement.shrink(2) == [continues(1), continues(3)]
  expect placement.holders == [1, 0]
}
