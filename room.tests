test "there's room for a rung on each float from one end to the other" {
  floats = each(2, 5)
  ladder = Ladder.of([1.0, 1.0 + F64(floats - 1) * F64.epsilon()])
  expect is_enough(ladder, floats) and not is_enough(ladder, floats + 1)
}

test "there's no room for more rungs than a list can hold, however far apart the ends are" {
  ladder = Ladder.of([5e-324, F64.infinity()])
  expect is_enough(ladder, 1 << 56) and not is_enough(ladder, (1 << 56) + 1)
}

test "any float at all can be wanted, and the rungs are still in order" (wanted: [F64; 5]) {
  fitted = fit(Ladder.of([1.0, 16.0]), 5, rung => wanted[rung]).temperatures
  expect fitted.size == 5 and fitted[0] == 1.0 and fitted[4] == 16.0
  for rung in 1..5 { expect fitted[rung - 1] < fitted[rung] }
}
