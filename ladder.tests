import ./tests/helpers { are_near }

test "a ladder keeps the temperatures that it's given" {
  ladder = Ladder.of([0.5, 1.0, 7.0])
  expect ladder.temperatures == [0.5, 1.0, 7.0]
  expect ladder.size() == 3 and ladder.coldest() == 0.5 and ladder.hottest() == 7.0
}

test "only the hottest rung can be infinite" {
  infinity = F64.infinity()
  expect Ladder.of([1.0, infinity]).hottest() == infinity
  expect Ladder.of([1.0, infinity, infinity]) fails :not_rising(2)
}

test "a ladder needs two ends" {
  expect Ladder.of([]) fails :too_few_rungs
  expect Ladder.of([1.0]) fails :too_few_rungs
}

test "a temperature has to be a positive number" {
  bad = each(0.0, -0.0, -1.0, F64.nan(), -F64.infinity())
  expect Ladder.of([bad, 1.0]) fails :not_positive(0)
  expect Ladder.of([1.0, bad]) fails :not_positive(1)
}

test "ties and unsorted temperatures are refused" {
  expect Ladder.of([1.0, 2.0, 2.0]) fails :not_rising(2)
  expect Ladder.of([2.0, 1.0, 3.0]) fails :not_rising(1)
}

test "a refusal says what's wrong" {
  expect "{LadderError.too_few_rungs}" == "a ladder needs at least two rungs"
  expect "{LadderError.not_positive(1)}" == "the temperature of rung 1 isn't a positive number"
  expect "{LadderError.not_rising(2)}" == "rung 2 isn't hotter than the rung below it"
  expect "{LadderError.too_crowded}".contains("too close")
}

test "a geometric ladder has equal ratios" {
  expect are_near(Ladder.geometric(1.0, 8.0, 4).temperatures, [1.0, 2.0, 4.0, 8.0])
  expect Ladder.geometric(1.0, 8.0, 2).temperatures == [1.0, 8.0]
  wide = Ladder.geometric(1e-300, 1e300, 5)
  expect are_near(wide.temperatures, [1e-300, 1e-150, 1.0, 1e150, 1e300])
}

test "a ladder to infinity has equal steps in the inverse temperature" {
  ladder = Ladder.geometric(3.0, F64.infinity(), 4)
  expect are_near(ladder.temperatures, [3.0, 4.5, 9.0, F64.infinity()])
}

test "a geometric ladder refuses bad ends and sizes" {
  bad = each(0.0, -1.0, F64.nan())
  expect Ladder.geometric(1.0, 2.0, each(1, 0, Int.min_value())) fails :too_few_rungs
  expect Ladder.geometric(bad, 2.0, 5) fails :not_positive(0)
  expect Ladder.geometric(1.0, bad, 5) fails :not_positive(4)
  expect Ladder.geometric(2.0, each(1.0, 2.0), 5) fails :not_rising(4)
}

test "rungs that can't be told apart are refused" {
  expect Ladder.geometric(1.0, 1.0 + F64.epsilon(), 2) succeeds
  expect Ladder.geometric(1.0, 1.0 + F64.epsilon(), 3) fails :too_crowded
  expect Ladder.geometric(1e308, F64.infinity(), 5) fails :too_crowded
}

test "a gap overlaps those of another ladder that it's in, but not those that it only touches" {
  infinity = F64.infinity()
  other = Ladder.of([1.0, 2.0, 4.0, infinity])
  expect other.overlaps(other) == [(0, 1), (1, 2), (2, 3)]
  expect Ladder.of([1.0, 2.5, 3.0, infinity]).overlaps(other) == [(0, 2), (1, 2), (1, 3)]
  expect Ladder.of([1.0, 1.9, 4.1, infinity]).overlaps(other) == [(0, 1), (0, 3), (2, 3)]
}

test "rungs are added in order, once each, and only between the ends" {
  hottest = each(8.0, F64.infinity())
  ladder = Ladder.of([1.0, 4.0, hottest])
  extra = [5.0, 2.0, 4.0, 2.0, 1.0, 0.5, hottest, F64.infinity(), F64.nan()]
  expect ladder.with_rungs(extra).temperatures == [1.0, 2.0, 4.0, 5.0, hottest]
  expect ladder.with_rungs([]) == ladder
}
