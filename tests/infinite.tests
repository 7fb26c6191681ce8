// Tuning when the hottest temperature is infinite.

import random
import tempering { Round, Tuner }
import ./landscapes { Landscape, Posterior }

const infinity = F64.infinity()

fn worst_rate(round: Round) -> F64 {
  round.rejection_rates.max() else panic("there's always a gap")
}

test "the top gap closes under a prior that's a million times as wide as the posterior" {
  var rng = random.new(each(1, 2, 3)), tuner = Tuner.new(1.0, infinity, 48)
  landscape = Landscape.posterior(Posterior { width: 1e6 })
  expect worst_rate(landscape.run(edit tuner, 6, edit rng)) <= 0.75

  eighth = landscape.run(edit tuner, 2, edit rng)
  expect eighth.rejection_rates.all(rate => 0.35 <= rate <= 0.6)
  expect eighth.round_trips >= 5
  expect eighth.advice() is :about(43..=47)
}

test "the top gap closes whatever units the energies are in" {
  unit = each(1.0, 1e-9)
  var rng = random.new(each(1, 2, 3)), tuner = Tuner.new(unit, infinity, 32)
  landscape = Landscape.posterior(Posterior { width: 1e4, unit })
  expect worst_rate(landscape.run(edit tuner, 6, edit rng)) <= 0.75

  eighth = landscape.run(edit tuner, 2, edit rng)
  expect eighth.round_trips >= 15
  expect eighth.advice() is :about(28..=32)
}

test "a frozen ladder stays put, and still suggests temperatures that close the top gap" {
  var rng = random.new(each(1, 2, 3)), frozen = Tuner.new(1.0, infinity, 48)
  frozen.freeze()
  landscape = Landscape.posterior(Posterior { width: 1e6 })
  fourth = landscape.run(edit frozen, 4, edit rng)
  expect frozen.temperatures() == Tuner.new(1.0, infinity, 48).temperatures()

  var tuner = Tuner.from_temperatures(fourth.temperatures_for(48))
  expect worst_rate(landscape.run(edit tuner, 5, edit rng)) <= 0.75
}
