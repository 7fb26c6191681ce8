test "a trip counts when the copy gets back to the hottest rung" {
  var trips = Trips.new(3)
  expect not trips.observe(coldest: 2, hottest: 1)
  expect trips.total == 0
  expect trips.observe(coldest: 0, hottest: 2)
  expect trips.total == 1 and trips.made_by(2) == 1 and trips.made_by(1) == 0

  // Staying there doesn't count again.
  expect not trips.observe(coldest: 0, hottest: 2)
  expect trips.total == 1
}

test "turning back short of the coldest rung isn't a trip" {
  var trips = Trips.new(3)
  expect not trips.observe(coldest: 0, hottest: 1)
  expect not trips.observe(coldest: 0, hottest: 2)
  expect trips.total == 0
}

test "the first climb of a copy that starts cold isn't a trip" {
  var trips = Trips.new(3)
  expect not trips.observe(coldest: 0, hottest: 2)
  expect not trips.observe(coldest: 1, hottest: 0)
  expect trips.total == 0
}

// Copy 2 has made one trip and is on its way down, and copy 1 is on its way back up from its first.
fn under_way() -> Trips {
  var trips = Trips.new(3)
  _ = trips.observe(coldest: 2, hottest: 1)
  _ = trips.observe(coldest: 1, hottest: 2)
  trips
}

test "a copy that continues keeps its count and its place in its trip, under its new number" {
  var trips = under_way()
  trips.hand_over([1, 2].map(old_copy => Origin { old_copy, is_new: false }))
  expect trips.copies() == 2 and trips.made_by(0) == 0 and trips.made_by(1) == 1
  expect trips.observe(coldest: 1, hottest: 0)
  expect trips.total == 2 and trips.retired == 0
}

test "a new copy gets neither from the copy whose state it takes" {
  var trips = under_way()
  old_copies = [0, 1, 2].map(old_copy => Origin { old_copy, is_new: false })
  trips.hand_over(old_copies + [Origin { old_copy: each(1, 2), is_new: true }])
  expect trips.made_by(3) == 0 and trips.total == 1
  expect not trips.observe(coldest: 3, hottest: 2)
  expect not trips.observe(coldest: 0, hottest: 3)
}

test "a retired copy's trips stay in the total" {
  var trips = under_way()
  trips.hand_over([0, 1].map(old_copy => Origin { old_copy, is_new: false }))
  expect trips.made_by(0) == 0 and trips.made_by(1) == 0
  expect trips.retired == 1 and trips.total == 1
}
