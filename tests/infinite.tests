// Tuning when the hottest temperature is infinite.

import random
import tempering { Round, Tuner }
import ./landscapes { Landscape, Posterior }

const infinity = F64.infinity()

fn worst_rate(round: Round) -> F64 {
  round.rejection_rates.max() else panic("there's always a gap")
}

test "the top gap closes under a prior that's a million times as wide as the posterior" {
  var rng = random.new(each(1, 2, 3)), tuner = Tuner.new(1.0, infinity, 48)
  landscape = Landscape.posterior(Posterior { width: 1e6 })
  expect worst_rate(landscape.run(edit tuner, 6, edit rng)) <= 0.75

  eighth = landscape.run(edit tuner, 2, edit rng)
  expect eighth.rejection_rates.all(rate => 0.35 <= rate <= 0.6)
  expect eighth.round_trips >= 5
  expect eighth.advice() is :about(43..=47)
}

test "the top gap closes whatever units the energies are in" {
  unit = each(1.0, 1e-9)
  var rng = random.new(each(1, 2, 3)), tuner = Tuner.new(unit, infinity, 32)
  landscape = Landscape.posterior(Posterior { width: 1e4, unit })
  expect worst_rate(landscape.run(edit tuner, 6, edit rng)) <= 0.75

  eighth = landscape.run(edit tuner, 2, edit rng)
  expect eighth.round_trips >= 15
  expect eighth.advice() is :about(28..=32)
}

test "a frozen ladder stays put, and still suggests temperatures that close the top gap" {
  var rng = random.new(each(1, 2, 3)), frozen = Tuner.new(1.0, infinity, 48)
  frozen.freeze()
  landscape = Landscape.posterior(Posterior { width: 1e6 })
  fourth = landscape.run(edit frozen, 4, edit rng)
  expect frozen.temperatures() == Tuner.new(1.0, infinity, 48).temperatures()

  var tuner = Tuner.from_temperatures(fourth.temperatures_for(48))
  expect worst_rate(landscape.run(edit tuner, 5, edit rng)) <= 0.75
}

test "a round's suggestion for its own number of copies is the ladder that tuning moves to" {
  var rng = random.new(1), tuner = Tuner.new(1.0, infinity, each(2, 3, 20))
  landscape = Landscape.posterior(Posterior { width: 1e6 })
  for _ in 0..6 {
    round = landscape.run(edit tuner, 1, edit rng)
    expect round.temperatures_for(tuner.copies()) == tuner.temperatures()
  }
}

type Parameters = Int where 1 <= it <= 5
type WidthExponent = Int where 1 <= it <= 8
type UnitExponent = Int where -250 <= it <= 250

// A posterior of any width, in any units, and with any constant added to its energies.
data Search { parameters: Parameters, width: WidthExponent, unit: UnitExponent, shift: i32 }

fn Search.coldest(self) -> F64 { F64(10).powi(@unit) }

// The finite hottest temperature of a user who knows the scale of the energies.
fn Search.well_chosen_hottest(self) -> F64 { 10.0 * @coldest() * F64(100).powi(@width) }

// About as many copies as are worth running.
fn Search.copies(self) -> Int { 4 + @width * (2 + @parameters) }

fn Search.tune(self, take start: Tuner, rounds: Int, seed: u32) -> Round {
  var tuner = start, rng = random.new(seed)
  posterior = Posterior {
    width: F64(10).powi(@width),
    parameters: @parameters,
    unit: @coldest(),
    lowest: F64(@shift) * @coldest(),
  }

  Landscape.posterior(posterior).run(edit tuner, rounds, edit rng)
}

fn Search.worst_rate_in_round_6(self, hottest: F64, seed: u32) -> F64 {
  worst_rate(@tune(Tuner.new(@coldest(), hottest, @copies()), 6, seed))
}

test "a ladder to infinity tunes as quickly as a finite one" (search: Search, seed: u32) {
  finite = search.worst_rate_in_round_6(search.well_chosen_hottest(), seed)
  expect search.worst_rate_in_round_6(infinity, seed) <= finite + 0.15
}

// Starts from the temperatures that the two ends alone suggest for a full set of copies, and
// measures them as they are. With one parameter, the energies are so spread out that no one scale
// fits them, and it takes some tuning to match a hottest temperature that was chosen by hand.
fn Search.worst_suggested_rate(self, hottest: F64, seed: u32) -> F64 {
  suggested = @tune(Tuner.new(@coldest(), hottest, 2), 4, seed).temperatures_for(@copies())
  rounds = if @parameters == 1 { 3 } else { 1 }
  worst_rate(@tune(Tuner.from_temperatures(suggested, first_round_steps: 512), rounds, seed))
}

test "suggestions up to infinity are as good as finite ones" (search: Search, seed: u32) {
  finite = search.worst_suggested_rate(search.well_chosen_hottest(), seed)
  expect search.worst_suggested_rate(infinity, seed) <= finite + 0.15
}
