// Tuning under an infinite temperature at which most states are forbidden, so that the top gap
// can't be closed wherever the rungs are.

import random
import tempering { Tuner }
import ./landscapes { Landscape, Posterior, run_smooth }

const infinity = F64.infinity()

test "a top gap that can't be closed doesn't spoil the rest of the ladder" {
  var rng = random.new(each(1, 2, 3)), tuner = Tuner.new(1.0, infinity, 10)
  forbidden = each(infinity, F64.max_value(), 1e100)
  landscape = Landscape.mostly_forbidden(Posterior { width: 10.0 }, forbidden)
  expect landscape.run(edit tuner, 10, edit rng).round_trips >= 180
}

test "a top gap that can't be closed keeps its rate, while the rung below it climbs" {
  var rng = random.new(each(1, 2, 3)), tuner = Tuner.new(1.0, infinity, 10)
  landscape = Landscape.mostly_forbidden(Posterior { width: 10.0 }, infinity)
  var before = landscape.run(edit tuner, 7, edit rng)
  for _ in 0..3 {
    round = landscape.run(edit tuner, 1, edit rng)
    expect round.rejection_rates[8].is_near(0.9, 0.03) and round.advice() is :at_least(_)
    expect round.rejection_rates[7] < 0.2
    expect round.temperatures()[8] > 1.5 * before.temperatures()[8]
    before = round
  }
}

test "the other gaps are still tuned after thousands of rounds with a top gap that can't be closed" {
  set_time_limit(120s)

  var tuner = Tuner.new(1.0, infinity, 8, longest_round_steps: 256), rng = random.new(each(1, 2, 3))
  _ = Landscape.mostly_forbidden(Posterior { width: 10.0 }, infinity)
    .run(edit tuner, 2500, edit rng)

  wider = Landscape.mostly_forbidden(Posterior { width: 100.0 }, infinity)
  _ = wider.run(edit tuner, 100, edit rng)
  before = tuner.round_trips()
  _ = wider.run(edit tuner, 200, edit rng)
  expect tuner.round_trips() - before >= 300
  expect tuner.resize(12) succeeds
}

type ManyCopies = Int where 5 <= it <= 12
type TopPercent = Int where 80 <= it <= 100

// The ladder starts so hot that its upper rungs soon reach the largest float.
test "a top gap that can't be closed never stops the others from being tuned" (
  copies: ManyCopies,
  top_percent: TopPercent,
) {
  set_time_limit(120s)

  top_rate = F64(top_percent) / 100.0
  var tuner = Tuner.new(1e300, infinity, copies, longest_round_steps: 4)
  for (rounds, busy_up_to) in [(60, 1e301), (20, 1e303)] {
    for _ in 0..rounds { _ = run_smooth(edit tuner, 0.5, busy_up_to, top_rate) }
  }

  // The rungs share out the temperatures at which swaps are now rejected.
  rates = run_smooth(edit tuner, 0.5, 1e303, top_rate).rejection_rates
  expect rates[..copies - 2].all(rate => rate <= rates[0] + 0.1)
  expect tuner.resize(copies + 4) succeeds
}
