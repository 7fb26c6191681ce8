test "a ladder keeps the temperatures that it's given" {
  ladder = Ladder.of([0.5, 1.0, 7.0])
  expect ladder.temperatures == [0.5, 1.0, 7.0]
  expect ladder.size() == 3 and ladder.coldest() == 0.5 and ladder.hottest() == 7.0
}

test "only the hottest rung can be infinite" {
  infinity = F64.infinity()
  expect Ladder.of([1.0, infinity]).hottest() == infinity
  expect Ladder.of([1.0, infinity, infinity]) fails :not_rising(2)
}

test "a ladder needs two ends" {
  expect Ladder.of([]) fails :too_few_rungs
  expect Ladder.of([1.0]) fails :too_few_rungs
}

test "a temperature has to be a positive number" {
  bad = each(0.0, -0.0, -1.0, F64.nan(), -F64.infinity())
  expect Ladder.of([bad, 1.0]) fails :not_positive(0)
  expect Ladder.of([1.0, bad]) fails :not_positive(1)
}

test "ties and unsorted temperatures are refused" {
  expect Ladder.of([1.0, 2.0, 2.0]) fails :not_rising(2)
  expect Ladder.of([2.0, 1.0, 3.0]) fails :not_rising(1)
}

test "a refusal says what's wrong" {
  expect "{LadderError.too_few_rungs}" == "a ladder needs at least two rungs"
  expect "{LadderError.not_positive(1)}" == "the temperature of rung 1 isn't a positive number"
  expect "{LadderError.not_rising(2)}" == "rung 2 isn't hotter than the rung below it"
}
