// Whether tuning recovers once a search that was in trouble is healthy again. Every random number
// is 0.5, so a failure is never bad luck.

import tempering { Round, Tuner }
import ./helpers { finish_round, run_rounds, step_with_halves, unevenness }

const infinity = F64.infinity()

// Runs this many rounds, and returns the last. Each copy's energy comes from its number and its
// temperature.
fn run_with_copy_energies(edit tuner: Tuner, rounds: Int, energy: fn(Int, F64) -> F64) -> Round {
  run_rounds(edit tuner, rounds, (edit running) => {
    energies = List.filled_by(running.copies(), id => energy(id, running.temperature_of(id)))
    step_with_halves(edit running, energies)
  })
}

fn run_stuck(edit tuner: Tuner, rounds: Int, first_stuck_copy: Int) {
  _ = run_with_copy_energies(edit tuner, rounds, (id, temperature) => {
    if id >= first_stuck_copy { infinity } else { temperature }
  })
}

fn run_freed(edit tuner: Tuner, rounds: Int) -> Round {
  run_with_copy_energies(edit tuner, rounds, (_, temperature) => temperature)
}

fn is_good(round: Round) -> Bool {
  round.rejection_rates.all(rate => rate <= 0.5) and round.round_trips >= 100
}

test "the ladder recovers after any spell in which all copies but one were stuck" {
  set_time_limit(120s)

  var tuner = Tuner.new(1.0, 100.0, 8, longest_round_steps: 256)
  for _ in 1..=150 {
    run_stuck(edit tuner, rounds: 1, first_stuck_copy: 1)
    var freed = copy tuner
    expect is_good(run_freed(edit freed, 12))
    expect freed.resize(9) succeeds
  }
}

test "the ladder stays good long after such a spell" {
  set_time_limit(120s)

  var tuner = Tuner.new(1.0, 100.0, 8, longest_round_steps: 256)
  run_stuck(edit tuner, rounds: each(1, 16, 17, 18, 19, 150), first_stuck_copy: 1)
  _ = run_freed(edit tuner, 11)
  for _ in 12..=100 { expect is_good(run_freed(edit tuner, 1)) }
  expect tuner.resize(9) succeeds
}

test "the ladder recovers from such a spell with no longest round too" {
  set_time_limit(120s)

  var tuner = Tuner.new(1.0, 100.0, 32)
  run_stuck(edit tuner, rounds: 9, first_stuck_copy: 1)
  expect is_good(run_freed(edit tuner, 8))
}

test "a copy that was stuck long ago doesn't stop me from adding copies" {
  set_time_limit(120s)

  var tuner = Tuner.new(1.0, 100.0, 8, longest_round_steps: 256)
  run_stuck(edit tuner, rounds: 100, first_stuck_copy: 7)
  _ = tuner.resize(3)
  for rounds in [20, 9980] {
    round = run_freed(edit tuner, rounds)
    for copies in 2..=16 { expect round.temperatures_for(copies) succeeds }
  }

  // The new rungs are spread out, and not crowded where that copy was.
  _ = tuner.resize(8)
  expect unevenness(run_freed(edit tuner, 1)) <= 0.25
  expect is_good(run_freed(edit tuner, 11))
}

test "the ladder evens out if I shrink it to three copies after a stuck spell" {
  var tuner = Tuner.new(1.0, 100.0, 8, longest_round_steps: 16)
  (rounds, first_stuck_copy) = each((18, 1), (40, 2))
  run_stuck(edit tuner, rounds, first_stuck_copy)
  _ = tuner.resize(3)
  expect unevenness(run_freed(edit tuner, 12)) <= 0.1
}

type Copies = Int where 3 <= it <= 8
type Rounds = Int where 1 <= it <= 70
type Level = Int where 1 <= it <= 99

// The copies that are in trouble are those whose bits are set, or those above a temperature.
type Trouble = stuck(copies: u8) | above(Level)

table Penalty | energy: F64 {
  forbidden   | infinity
  huge        | 1e18
  unbounded   | -infinity
}

// Some rounds of trouble, and the number of copies that's asked for after them.
data Spell { trouble: Trouble, penalty: Penalty, rounds: Rounds, copies_after: Copies }

type Spells = List<Spell> where 1 <= it.size <= 2

fn Spell.energy(self, copy_id: Int, temperature: F64) -> F64 {
  is_in_trouble = match @trouble {
    :stuck(copies) => (Int(copies) >> copy_id) % 2 == 1
    :above(level) => temperature > F64(level) + 0.5
  }

  if is_in_trouble { @penalty.energy } else { min(temperature, 100.0) }
}

// Runs a round in which a gap's chance of a swap is the ratio of its temperatures to the power of
// `steepness`. Those above `busy_up_to` are all alike, but the top gap rejects `top_rate` or more.
fn run_smooth(edit tuner: Tuner, steepness: F64, busy_up_to: F64, top_rate: F64 = 0.0) -> Round {
  rungs = tuner.temperatures()
  var energies: List<F64> = [0.0]
  for gap in 0..rungs.size - 1 {
    (cold, hot) = (rungs[gap], rungs[gap + 1])
    var barrier = steepness * (min(hot, busy_up_to) / min(cold, busy_up_to)).ln()
    if gap == rungs.size - 2 { barrier -= (1.0 - top_rate).ln() }
    energies.push(energies[gap] + barrier * cold / (1.0 - cold / hot))
  }

  finish_round(edit tuner, energies)
}

// With too few copies, a narrow band that has gone can take over a hundred rounds to rule out.
fn evens_out(edit tuner: Tuner, steepness: F64) -> Bool {
  for _ in 0..300 {
    if unevenness(run_smooth(edit tuner, steepness, busy_up_to: 100.0)) <= 0.2 { return true }
  }

  false
}

test "no spell stops a resize, or stops a healthy ladder from evening out" (
  copies: Copies,
  spells: Spells,
  is_infinite: Bool,
  is_steep: Bool,
) {
  set_time_limit(120s)

  var tuner =
    Tuner.new(1.0, if is_infinite { infinity } else { 100.0 }, copies, longest_round_steps: 4)
  for spell in spells {
    _ = run_with_copy_energies(
      edit tuner,
      spell.rounds,
      (id, temperature) => spell.energy(id, temperature),
    )
    expect tuner.resize(spell.copies_after) succeeds
  }

  expect evens_out(edit tuner, steepness: if is_steep { 1.0 } else { 0.1 })
  expect tuner.resize(16) succeeds
}

// Wide gaps contradict nothing, and one middle rung can't be on both sides of a place at once.
test "three copies even out after any round of any trouble" (
  copies: Copies,
  trouble: Trouble,
  penalty: Penalty,
) {
  set_time_limit(120s)

  var tuner = Tuner.new(1.0, 100.0, copies, longest_round_steps: 4)
  spell = Spell { trouble, penalty, rounds: 60, copies_after: 3 }
  for _ in 0..spell.rounds {
    _ = run_with_copy_energies(edit tuner, 1, (id, temperature) => spell.energy(id, temperature))
    var freed = copy tuner
    _ = freed.resize(spell.copies_after)
    expect evens_out(edit freed, steepness: 1.0)
  }
}

type ManyCopies = Int where 5 <= it <= 12
type TopPercent = Int where 80 <= it <= 100

// The ladder starts so hot that its upper rungs soon reach the largest float.
test "a top gap that can't be closed never stops the others from being tuned" (
  copies: ManyCopies,
  top_percent: TopPercent,
) {
  set_time_limit(120s)

  top_rate = F64(top_percent) / 100.0
  var tuner = Tuner.new(1e300, infinity, copies, longest_round_steps: 4)
  for (rounds, busy_up_to) in [(60, 1e301), (20, 1e303)] {
    for _ in 0..rounds { _ = run_smooth(edit tuner, 0.5, busy_up_to, top_rate) }
  }

  // The rungs share out the temperatures at which swaps are now rejected.
  rates = run_smooth(edit tuner, 0.5, 1e303, top_rate).rejection_rates
  expect rates[..copies - 2].all(rate => rate <= rates[0] + 0.1)
  expect tuner.resize(copies + 4) succeeds
}
