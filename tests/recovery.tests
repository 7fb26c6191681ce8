// Whether tuning recovers once a search that was in trouble is healthy again. Every random number
// is 0.5, so a failure is never bad luck.

import tempering { Round, Tuner }

const infinity = F64.infinity()

// Runs this many rounds, and returns the last. Each copy's energy comes from its number and its
// temperature.
fn run(edit tuner: Tuner, rounds: Int, energy: fn(Int, F64) -> F64) -> Round {
  goal = tuner.rounds_finished() + rounds
  draws = List.filled(tuner.draws_per_step(), 0.5)
  while tuner.rounds_finished() < goal {
    _ = tuner.step(
      List.filled_by(tuner.copies(), id => energy(id, tuner.temperature_of(id))),
      draws,
    )
  }

  tuner.last_round else panic("a round has just finished")
}

fn run_stuck(edit tuner: Tuner, rounds: Int, first_stuck_copy: Int) {
  _ = run(edit tuner, rounds, (id, temperature) => {
    if id >= first_stuck_copy { infinity } else { temperature }
  })
}

fn run_freed(edit tuner: Tuner, rounds: Int) -> Round {
  run(edit tuner, rounds, (_, temperature) => temperature)
}

fn is_good(round: Round) -> Bool {
  round.rejection_rates.all(rate => rate <= 0.5) and round.round_trips >= 100
}

test "the ladder recovers after any spell in which all copies but one were stuck" {
  set_time_limit(120s)

  var tuner = Tuner.new(1.0, 100.0, 8, longest_round_steps: 256)
  for _ in 1..=150 {
    run_stuck(edit tuner, rounds: 1, first_stuck_copy: 1)
    var freed = copy tuner
    expect is_good(run_freed(edit freed, 12))
    expect freed.resize(9) succeeds
  }
}

test "the ladder stays good long after such a spell" {
  set_time_limit(120s)

  var tuner = Tuner.new(1.0, 100.0, 8, longest_round_steps: 256)
  run_stuck(edit tuner, rounds: each(1, 16, 17, 18, 19, 150), first_stuck_copy: 1)
  _ = run_freed(edit tuner, 11)
  for _ in 12..=100 { expect is_good(run_freed(edit tuner, 1)) }
  expect tuner.resize(9) succeeds
}

test "the ladder recovers from such a spell with no longest round too" {
  set_time_limit(120s)

  var tuner = Tuner.new(1.0, 100.0, 32)
  run_stuck(edit tuner, rounds: 9, first_stuck_copy: 1)
  expect is_good(run_freed(edit tuner, 8))
}

test "a copy that was stuck long ago doesn't stop me from adding copies" {
  set_time_limit(120s)

  var tuner = Tuner.new(1.0, 100.0, 8, longest_round_steps: 256)
  run_stuck(edit tuner, rounds: 100, first_stuck_copy: 7)
  _ = tuner.resize(3)
  for rounds in [20, 9980] {
    round = run_freed(edit tuner, rounds)
    for copies in 2..=16 { expect round.temperatures_for(copies) succeeds }
  }

  _ = tuner.resize(8)
  expect is_good(run_freed(edit tuner, 12))
}
