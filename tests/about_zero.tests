// Real searches whose coldest temperature is "about zero". Their cold copies settle in different
// local minima, so every gap between them rejects nearly everything, wherever the rungs are.

import random { Rng }
import tempering { Round, Tuner }
import /demo/tours { Search }
import ./helpers { are_near, run_rounds, run_with_rung_energies, step_with_rng }

const doubling = [1.0, 2.0, 4.0, 8.0, 16.0]

// Where the rungs go if the two coldest gaps of that ladder count as rejecting nothing.
const past_the_stall = [1.0, F64(32).sqrt(), 8.0, F64(128).sqrt(), 16.0]

// Runs a round in which every gap rejects everything. The energy on each lively rung climbs at
// every second step, and the others never change.
fn run_shut_round(edit tuner: Tuner, lively_rungs: [Int]) -> Round {
  run_rounds(edit tuner, 1, (edit running) => {
    by_rung = List.filled_by(5, rung => {
      is_raised = lively_rungs.has(rung) and running.steps % 2 == 1
      F64(rung) * 1e9 + if is_raised { 1e6 } else { 0.0 }
    })

    run_with_rung_energies(edit running, 1, by_rung)
  })
}

test "the rungs leave the stalled gaps, though the rates and the advice still count them" {
  var tuner = Tuner.from_temperatures(doubling, first_round_steps: 32)
  round = run_shut_round(edit tuner, lively_rungs: [4])
  expect round.rejection_rates == [1.0; 4] and round.advice() == :at_least(9)
  expect are_near(tuner.temperatures(), past_the_stall)
}

test "no stall is seen in a round of 31 steps, or with no lively rung" {
  var short = Tuner.from_temperatures(doubling, first_round_steps: 31)
  _ = run_shut_round(edit short, lively_rungs: [4])
  expect short.temperatures() == doubling

  var still = Tuner.from_temperatures(doubling, first_round_steps: 32)
  _ = run_shut_round(edit still, lively_rungs: [])
  expect still.temperatures() == doubling
}

test "a frozen tuner's suggestions leave the stalled gaps too" {
  var tuner = Tuner.from_temperatures(doubling, first_round_steps: 32)
  tuner.freeze()
  round = run_shut_round(edit tuner, lively_rungs: [4])
  expect tuner.temperatures() == doubling
  expect are_near(round.temperatures_for(5), past_the_stall)
  expect are_near(round.temperatures_for(3), [1.0, 8.0, 16.0])
}

test "an earlier round's climbs don't hide a stall" {
  var tuner = Tuner.from_temperatures(doubling, first_round_steps: 32)
  _ = run_shut_round(edit tuner, lively_rungs: [0, 1, 2, 3, 4])
  expect tuner.temperatures() == doubling
  expect run_shut_round(edit tuner, lively_rungs: [4]).steps == 64
  expect are_near(tuner.temperatures(), past_the_stall)
}

// This stands in for slow/about_zero.stet.
test "a search for a short tour wastes few rungs on a coldest temperature of 1e-9" {
  set_time_limit(120s)

  tuner = Tuner.new(1e-9, 100.0, 30)
  var search = Search.new(tuner, town_count: 50, moves_per_step: 50, seed: each(1, 2, 3))
  round = search.run_through_round(8)
  cold = round.temperatures().count(temperature => temperature < 0.001)
  shut = round.rejection_rates.count(rate => rate > 0.75)
  expect cold <= 8 and shut <= 6 and round.advice().copies() <= 40
}

// A copy in a rugged landscape. Leaving its valley takes a climb of 1, and the valleys' depths are
// normal. So next to nothing happens below a temperature of 0.1.
fn try_leaving(edit depth: F64, temperature: F64, edit rng: Rng) {
  other = rng.normal()
  if rng.chance((-(1.0 + max(other - depth, 0.0)) / temperature).exp()) { depth = other }
}

type TooCold = Int where 6 <= it <= 30
type Copies = Int where 16 <= it <= 32
type UnitExponent = Int where -100 <= it <= 100

// The energies are in any units, with any constant added.
test "few rungs stay where no copy can move, from up to 30 powers of ten too cold" (
  too_cold: TooCold,
  copies: Copies,
  exponent: UnitExponent,
  shift: i16,
  seed: u32,
) {
  unit = F64(10).powi(exponent)
  hottest = each(10.0 * unit, F64.infinity())
  var tuner = Tuner.new(unit / F64(10).powi(too_cold), 10.0 * unit, copies)
  tuner = Tuner.from_temperatures(tuner.temperatures()[..copies - 1] + [hottest])
  var rng = random.new(seed), depths = List.filled_by(copies, _ => rng.normal())
  _ = run_rounds(edit tuner, 8, (edit running) => {
    for copy_id, edit depth in depths {
      try_leaving(edit depth, running.temperature_of(copy_id) / unit, edit rng)
    }

    step_with_rng(edit running, depths.map(depth => (depth + F64(shift)) * unit), edit rng)
  })

  expect tuner.temperatures().count(temperature => temperature < 0.001 * unit) <= copies / 3
}
