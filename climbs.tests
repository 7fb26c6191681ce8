// Takes the energies of each step, with copy 0 on the rung that's given beside them.
fn counts_after(steps: [([F64; 2], Size)]) -> List<Size> {
  var climbs = Climbs.new(2)
  for (energies, rung) in steps { climbs.record(energies, [rung, 1 - rung]) }
  climbs.counts
}

test "a climb counts for the rung that it's on, and a descent doesn't count" {
  expect counts_after([([1.0, 5.0], 0), ([2.0, 4.0], 0), ([3.0, 4.0], 0)]) == [2, 0]
  expect counts_after([([1.0, 5.0], 1), ([2.0, 4.0], 1)]) == [0, 1]
}

test "a swap is no climb, whether the energies go with the copies or with the rungs" {
  expect counts_after([([1.0, 5.0], 0), (each([1.0, 5.0], [5.0, 1.0]), 1)]) == [0, 0]
}

test "a rounding error is no climb, and nor is a forbidden state" {
  expect counts_after([([-7.0, 7.0], 0), ([-7.0 + 1e-14, 7.0 + 1e-14], 0)]) == [0, 0]
  forbidden = [F64.infinity(), -F64.infinity()]
  expect counts_after([([0.0, 0.0], 0), (forbidden, 0), (forbidden, 0)]) == [0, 0]
}

fn ignored(counts: [Size], rates: [F64], steps: Size = 200) -> Size {
  Climbs { ..Climbs.new(counts.size), counts }.gaps_to_ignore(rates, steps)
}

test "every gap below the hottest stalled one is ignored" {
  expect ignored([0, 0, 0, 0, 50], [1.0, 0.3, 0.8, 1.0]) == 2
  expect ignored([0, 0, 50, 0, 50], [1.0, 1.0, 1.0, 1.0]) == 2
  expect ignored([0, 0, 0, 0, 50], [1.0, 1.0, 0.75, 1.0]) == 1
}

test "a rung has settled if it climbs in fewer than one step of a hundred" {
  expect ignored([0, 0, 1, 50], [1.0, 1.0, 1.0]) == 1
  expect ignored([0, 0, 2, 50], [1.0, 1.0, 1.0]) == 0
}

test "one stalled gap may be a narrow band, so the gaps below it still count" {
  expect ignored([0, 0, 0, 50], [0.5, 1.0, 0.5]) == 0
}

test "only gaps below a lively rung are stalled" {
  expect ignored([0, 0, 0, 0], [1.0, 1.0, 1.0]) == 0
  expect ignored([0, 50, 0, 0], [1.0, 1.0, 1.0]) == 0
}

test "a round of under 32 steps is too short to tell" {
  expect ignored([0, 0, 0, 9], [1.0, 1.0, 1.0], steps: 31) == 0
  expect ignored([0, 0, 0, 9], [1.0, 1.0, 1.0], steps: 32) == 1
}
