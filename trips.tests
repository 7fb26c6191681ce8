test "a trip counts when the copy gets back to the hottest rung" {
  var trips = Trips.new(3)
  expect not trips.observe(coldest: 2, hottest: 1)
  expect trips.total == 0
  expect trips.observe(coldest: 0, hottest: 2)
  expect trips.total == 1 and trips.made_by(2) == 1 and trips.made_by(1) == 0

  // Staying there doesn't count again.
  expect not trips.observe(coldest: 0, hottest: 2)
  expect trips.total == 1
}

test "turning back short of the coldest rung isn't a trip" {
  var trips = Trips.new(3)
  expect not trips.observe(coldest: 0, hottest: 1)
  expect not trips.observe(coldest: 0, hottest: 2)
  expect trips.total == 0
}

test "the first climb of a copy that starts cold isn't a trip" {
  var trips = Trips.new(3)
  expect not trips.observe(coldest: 0, hottest: 2)
  expect not trips.observe(coldest: 1, hottest: 0)
  expect trips.total == 0
}
