// Whether tuning finds good ladders. The seeds are fixed, and each tolerance is several times the
// noise.

import random
import tempering { Tuner }
import ./landscapes { Landscape }

test "tuning finds the ladder that theory predicts" {
  var rng = random.new(each(1, 2, 3)), tuner = Tuner.new(0.1, each(100.0, F64.infinity()), 11)
  round = Landscape.normal(1.0).run(edit tuner, 9, edit rng)

  step = (10.0 - 1.0 / tuner.temperatures()[10]) / 10.0
  for rung, temperature in tuner.temperatures() {
    expect (1.0 / temperature).is_near(10.0 - step * F64(rung), 0.1)
  }

  for rate in round.rejection_rates { expect rate.is_near((step / 2.0).erf(), 0.05) }
}

test "round trips come at the rate that theory predicts from the rejections" {
  var rng = random.new(each(1, 2, 3)), tuner = Tuner.new(0.2, 100.0, 11)
  round = Landscape.normal(1.0).run(edit tuner, 10, edit rng)

  // Corollary 1 of Syed and others, "Non-reversible parallel tempering" (2022).
  var steps_per_trip = 2.0
  for rate in round.rejection_rates { steps_per_trip += 2.0 * rate / (1.0 - rate) }
  expect (F64(round.round_trips) * steps_per_trip / F64(round.steps)).is_near(1.0, 0.1)
}

test "tuning closes the gap at a phase change, which no state could cross before" {
  // The rungs on either side of the melting point start at 0.83 and 1.14.
  var rng = random.new(each(1, 2, 3)), tuner = Tuner.new(0.6, 20.0, 12)
  landscape = Landscape.melting(200.0)
  first = landscape.run(edit tuner, 1, edit rng)
  expect first.rejection_rates.any(rate => rate > 0.999)

  last = landscape.run(edit tuner, 8, edit rng)
  expect last.round_trips > 150
  expect last.rejection_rates.all(rate => rate.is_near(last.rejection_rates[0], 0.1))
}

test "three times the advised copies close the gap at a very sharp phase change" {
  var rng = random.new(each(1, 2, 3)), tuner = Tuner.new(0.6, 20.0, 24)
  last = Landscape.melting(10_000.0).run(edit tuner, 10, edit rng)
  expect last.round_trips > 600 and last.advice() is :about(8)
}

test "following the advice settles on the same count, from too few copies or too many" {
  var rng = random.new(1), tuner = Tuner.new(0.1, 100.0, each(2, 4, 60))
  landscape = Landscape.normal(1.0)
  var round = landscape.run(edit tuner, 7, edit rng)
  for _ in 0..5 {
    tuner = Tuner.from_temperatures(round.temperatures_for(round.advice().copies()))
    round = landscape.run(edit tuner, 7, edit rng)
  }

  // With 11 copies, each gap rejects erf(1/2), or 52%.
  expect round.advice() is :about(11 | 12)
}

fn trips_per_copy(copies: Int) -> F64 {
  var rng = random.new(1), tuner = Tuner.new(0.1, 100.0, copies)
  F64(Landscape.normal(1.0).run(edit tuner, 10, edit rng).round_trips) / F64(copies)
}

test "each copy makes more round trips at the advised count than at half or twice that" {
  expect trips_per_copy(11) > 1.3 * trips_per_copy(each(5, 22))
}
