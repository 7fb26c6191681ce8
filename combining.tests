import ./surveys { survey }

test "earlier surveys share a gap's rate out among its parts" {
  earlier = [survey([1.0, 2.0, 4.0, 64.0], [0.4, 0.2, 0.0])]
  detailed = in_detail(survey([1.0, 8.0, 16.0, 64.0], [0.45, 0.0, 0.1]), earlier)
  expect detailed.ladder.temperatures == [1.0, 2.0, 4.0, 8.0, 16.0, 64.0]
  for part, rate in [0.3, 0.15, 0.0, 0.0, 0.1] { expect detailed.rates[part].is_near(rate, 0.005) }
}

test "an earlier gap that rejected everything may have held far more than a narrow one beside it" {
  earlier = [survey([1.0, 1.1, 1e9], [0.05, 1.0])]
  detailed = in_detail(survey([1.0, 2.0, 1e9], [0.5, 1.0]), earlier)
  expect detailed.rates[0].is_near(0.05, 0.01)
}
