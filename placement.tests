test "each copy starts on the rung with its number" {
  placement = Placement.new(3)
  expect placement.holders == [0, 1, 2] and placement.rungs == [0, 1, 2]
}

test "copies trade rungs across the chosen gaps" {
  var placement = Placement.new(4)
  expect placement.swap_across([true, false, true])
    == [Swap { gap: 0, heated: 0, cooled: 1 }, Swap { gap: 2, heated: 2, cooled: 3 }]
  expect placement.swap_across([false, true, false]) == [Swap { gap: 1, heated: 0, cooled: 3 }]
  expect placement.holders == [1, 3, 0, 2] and placement.rungs == [2, 0, 3, 1]
}

test "nobody moves if no gap is chosen" {
  var placement = Placement.new(3)
  expect placement.swap_across([false, false]).is_empty()
  expect placement.holders == [0, 1, 2]
}
