// Real searches whose coldest temperature is "about zero". Their cold copies settle in different
// local minima, so every gap between them rejects nearly everything, wherever the rungs are.

import random { Rng }
import tempering { Tuner }
import /demo/tours { Search }
import ./helpers { run_rounds, step_with_rng }

// This stands in for slow/about_zero.stet.
test "a search for a short tour wastes few rungs on a coldest temperature of 1e-9" {
  set_time_limit(120s)

  tuner = Tuner.new(1e-9, 100.0, 30)
  var search = Search.new(tuner, town_count: 50, moves_per_step: 50, seed: each(1, 2, 3))
  round = search.run_through_round(8)
  cold = round.temperatures().count(temperature => temperature < 0.001)
  shut = round.rejection_rates.count(rate => rate > 0.75)
  expect cold <= 8 and shut <= 6 and round.advice().copies() <= 40
}

// A copy in a rugged landscape. Leaving its valley takes a climb of 1, and the valleys' depths are
// normal. So next to nothing happens below a temperature of 0.1.
fn try_leaving(edit depth: F64, temperature: F64, edit rng: Rng) {
  other = rng.normal()
  if rng.chance((-(1.0 + max(other - depth, 0.0)) / temperature).exp()) { depth = other }
}

type TooCold = Int where 6 <= it <= 30
type Copies = Int where 16 <= it <= 32
type UnitExponent = Int where -100 <= it <= 100

// The energies are in any units, with any constant added.
test "few rungs stay where no copy can move, from up to 30 powers of ten too cold" (
  too_cold: TooCold,
  copies: Copies,
  exponent: UnitExponent,
  shift: i16,
  seed: u32,
) {
  unit = F64(10).powi(exponent)
  hottest = each(10.0 * unit, F64.infinity())
  var tuner = Tuner.new(unit / F64(10).powi(too_cold), 10.0 * unit, copies)
  tuner = Tuner.from_temperatures(tuner.temperatures()[..copies - 1] + [hottest])
  var rng = random.new(seed), depths = List.filled_by(copies, _ => rng.normal())
  _ = run_rounds(edit tuner, 8, (edit running) => {
    for copy_id, edit depth in depths {
      try_leaving(edit depth, running.temperature_of(copy_id) / unit, edit rng)
    }

    step_with_rng(edit running, depths.map(depth => (depth + F64(shift)) * unit), edit rng)
  })

  expect tuner.temperatures().count(temperature => temperature < 0.001 * unit) <= copies / 3
}
