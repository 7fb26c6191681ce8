// What the tuner shows while copies are stuck in forbidden states, and whether tuning recovers once
// they're freed.

import random
import tempering { Round, Tuner }
import ./helpers {
  continues, last_round, run_rounds, run_with_equal_energies, run_with_rung_energies,
  step_with_halves, unevenness,
}
import ./landscapes { Landscape, run_smooth }
import ./slow_searches { Search, finite_hottest }

const infinity = F64.infinity()

// Runs this many rounds, and returns the last. Each copy's energy comes from its number and its
// temperature.
fn run_with_copy_energies(edit tuner: Tuner, rounds: Int, energy: fn(Int, F64) -> F64) -> Round {
  run_rounds(edit tuner, rounds, (edit running) => {
    energies = List.filled_by(running.copies(), id => energy(id, running.temperature_of(id)))
    step_with_halves(edit running, energies)
  })
}

fn run_stuck(edit tuner: Tuner, rounds: Int, first_stuck_copy: Int) {
  _ = run_with_copy_energies(edit tuner, rounds, (id, temperature) => {
    if id >= first_stuck_copy { infinity } else { temperature }
  })
}

fn run_freed(edit tuner: Tuner, rounds: Int) -> Round {
  run_with_copy_energies(edit tuner, rounds, (_, temperature) => temperature)
}

fn is_good(round: Round) -> Bool {
  round.rejection_rates.all(rate => rate <= 0.5) and round.round_trips >= 100
}

test "a frozen tuner soon shows that a copy is stuck" {
  var tuner = Tuner.new(1.0, 2.0, 2, first_round_steps: 4, longest_round_steps: 4)
  tuner.freeze()
  run_with_equal_energies(edit tuner, 8)
  free = last_round(tuner)
  expect free.number == 2 and free.rejection_rates == [0.0] and free.round_trips == 2
  expect free.advice() == :about(2)

  run_with_rung_energies(edit tuner, 4, [0.0, infinity])
  stuck = last_round(tuner)
  expect stuck.number == 3 and stuck.rejection_rates == [1.0] and stuck.round_trips == 0
  expect stuck.advice() == :at_least(3) and tuner.temperatures() == [1.0, 2.0]
}

test "a copy at minus infinity sinks to the coldest rung, and stays there" {
  var tuner = Tuner.from_temperatures([1.0, 4.0, 16.0])
  for step in 1..=16 {
    step_with_halves(edit tuner, [0.0, 0.0, -infinity])
    expect (tuner.rung_of(2) == 0) == (step >= 3)
  }

  round = last_round(tuner)
  expect round.rejection_rates == [13.0 / 16.0, 1.0 / 16.0]
  expect round.round_trips == 0 and round.advice() == :at_least(3)
}

test "asking for the number that's running after every round changes nothing under a stuck copy" {
  var asking = Tuner.new(1.0, 100.0, 8, longest_round_steps: 256)
  var silent = copy asking
  while asking.rounds_finished() < 200 {
    energies = List.filled_by(7, id => asking.temperature_of(id)) + [infinity]
    before = asking.rounds_finished()
    expect asking.step(energies, [0.5; 4]) == silent.step(energies, [0.5; 4])
    if asking.rounds_finished() > before {
      expect asking.resize(8) == List.filled_by(8, id => continues(Size(id))) and asking == silent
    }
  }
}

test "a ladder that has crowded up against a forbidden copy spreads out once that's freed" {
  var tuner = Tuner.new(1.0, 100.0, 48, first_round_steps: 1)
  stuck = run_with_copy_energies(edit tuner, 12, (id, temperature) => {
    if id == 47 { infinity } else { 0.3 * temperature }
  })

  expect stuck.temperatures_for(48)[46] == F64(100).nextafter(0.0)

  var rng = random.new(1)
  freed = Landscape.normal(5.0).run(edit tuner, 3, edit rng)
  expect unevenness(freed) < 0.05
}

test "rungs that a stuck copy drove onto neighboring floats spread out once it's freed" {
  // The upper rungs crowd against a finite end, or climb to the largest float.
  var tuner = Tuner.new(1.0, each(100.0, infinity), 8, longest_round_steps: 1)
  stuck = run_with_copy_energies(edit tuner, 2000, (id, _) => if id == 7 { infinity } else { 0.0 })
  suggested = stuck.temperatures_for(8)
  expect suggested[6] == suggested[7].nextafter(0.0)

  // Now each gap rejects by how much of the range from 1 to 10 it covers.
  freed = run_with_copy_energies(edit tuner, 20, (_, temperature) => min(temperature, 10.0))
  expect freed.rejection_rates.all(rate => rate < 0.25)
}

test "a slow search recovers once a copy that was stuck for many rounds gets free" {
  tuner = Tuner.new(1.0, each(finite_hottest, infinity), 8)
  var search = Search.new(:posterior_with_trap, tuner, start: 0.0, seed: each(1, 2))
  search.states[0] = 1e6
  stuck = search.run_through_round(8)
  expect stuck.rejection_rates[6] == 1.0 and stuck.round_trips == 0

  search.states[0] = 0.0
  round = search.run_through_round(12)
  expect unevenness(round) < 0.12
  expect search.distance_from_best_ladder() < 1.4
}

test "the ladder recovers after any spell in which all copies but one were stuck" {
  set_time_limit(120s)

  var tuner = Tuner.new(1.0, 100.0, 8, longest_round_steps: 256)
  for _ in 1..=150 {
    run_stuck(edit tuner, rounds: 1, first_stuck_copy: 1)
    var freed = copy tuner
    expect is_good(run_freed(edit freed, 12))
    expect freed.resize(9) succeeds
  }
}

test "the ladder stays good long after such a spell" {
  set_time_limit(120s)

  var tuner = Tuner.new(1.0, 100.0, 8, longest_round_steps: 256)
  run_stuck(edit tuner, rounds: each(1, 16, 17, 18, 19, 150), first_stuck_copy: 1)
  _ = run_freed(edit tuner, 11)
  for _ in 12..=100 { expect is_good(run_freed(edit tuner, 1)) }
  expect tuner.resize(9) succeeds
}

test "the ladder recovers from such a spell with no longest round too" {
  set_time_limit(120s)

  var tuner = Tuner.new(1.0, 100.0, 32)
  run_stuck(edit tuner, rounds: 9, first_stuck_copy: 1)
  expect is_good(run_freed(edit tuner, 8))
}

test "a copy that was stuck long ago doesn't stop me from adding copies" {
  set_time_limit(120s)

  var tuner = Tuner.new(1.0, 100.0, 8, longest_round_steps: 256)
  run_stuck(edit tuner, rounds: 100, first_stuck_copy: 7)
  _ = tuner.resize(3)
  for rounds in [20, 9980] {
    round = run_freed(edit tuner, rounds)
    for copies in 2..=16 { expect round.temperatures_for(copies) succeeds }
  }

  // The new rungs are spread out, and not crowded where that copy was.
  _ = tuner.resize(8)
  expect unevenness(run_freed(edit tuner, 1)) <= 0.25
  expect is_good(run_freed(edit tuner, 11))
}

test "the ladder evens out if I shrink it to three copies after a stuck spell" {
  var tuner = Tuner.new(1.0, 100.0, 8, longest_round_steps: 16)
  (rounds, first_stuck_copy) = each((18, 1), (40, 2))
  run_stuck(edit tuner, rounds, first_stuck_copy)
  _ = tuner.resize(3)
  expect unevenness(run_freed(edit tuner, 12)) <= 0.1
}

type Copies = Int where 3 <= it <= 8
type Rounds = Int where 1 <= it <= 70
type Level = Int where 1 <= it <= 99

// The copies that are in trouble are those whose bits are set, or those above a temperature.
type Trouble = stuck(copies: u8) | above(Level)

table Penalty | energy: F64 {
  forbidden   | infinity
  huge        | 1e18
  unbounded   | -infinity
}

// Some rounds of trouble, and the number of copies that's asked for after them.
data Spell { trouble: Trouble, penalty: Penalty, rounds: Rounds, copies_after: Copies }

type Spells = List<Spell> where 1 <= it.size <= 2

fn Spell.energy(self, copy_id: Int, temperature: F64) -> F64 {
  is_in_trouble = match @trouble {
    :stuck(copies) => (Int(copies) >> copy_id) % 2 == 1
    :above(level) => temperature > F64(level) + 0.5
  }

  if is_in_trouble { @penalty.energy } else { min(temperature, 100.0) }
}

// With too few copies, a narrow band that has gone can take over a hundred rounds to rule out.
fn evens_out(edit tuner: Tuner, steepness: F64) -> Bool {
  for _ in 0..300 {
    if unevenness(run_smooth(edit tuner, steepness, busy_up_to: 100.0)) <= 0.2 { return true }
  }

  false
}

test "no spell stops a resize, or stops a healthy ladder from evening out" (
  copies: Copies,
  spells: Spells,
  is_infinite: Bool,
  is_steep: Bool,
) {
  set_time_limit(120s)

  var tuner =
    Tuner.new(1.0, if is_infinite { infinity } else { 100.0 }, copies, longest_round_steps: 4)
  for spell in spells {
    _ = run_with_copy_energies(
      edit tuner,
      spell.rounds,
      (id, temperature) => spell.energy(id, temperature),
    )
    expect tuner.resize(spell.copies_after) succeeds
  }

  expect evens_out(edit tuner, steepness: if is_steep { 1.0 } else { 0.1 })
  expect tuner.resize(16) succeeds
}

// Wide gaps contradict nothing, and one middle rung can't be on both sides of a place at once.
test "three copies even out after any round of any trouble" (
  copies: Copies,
  trouble: Trouble,
  penalty: Penalty,
) {
  set_time_limit(120s)

  var tuner = Tuner.new(1.0, 100.0, copies, longest_round_steps: 4)
  spell = Spell { trouble, penalty, rounds: 60, copies_after: 3 }
  for _ in 0..spell.rounds {
    _ = run_with_copy_energies(edit tuner, 1, (id, temperature) => spell.energy(id, temperature))
    var freed = copy tuner
    _ = freed.resize(spell.copies_after)
    expect evens_out(edit freed, steepness: 1.0)
  }
}
