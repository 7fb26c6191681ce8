// Rounds that are held to a longest one, on reports whose every answer is known.

import sim
import tasks
import tempering { LadderError, Round, Tuner }
import ./helpers { last_round, run_with_equal_energies, run_with_rung_energies }

// Takes steps in which all energies are equal. Returns the rounds that ended, each after the number
// of the step that ended it.
fn rounds_ended_in(edit tuner: Tuner, steps: Int) -> List<(Int, Round)> {
  var ended = List<(Int, Round)>()
  for _ in 0..steps {
    before = tuner.rounds_finished()
    run_with_equal_energies(edit tuner, 1)
    if tuner.rounds_finished() > before { ended.push((tuner.steps, last_round(tuner))) }
  }

  ended
}

// Starts from 1, 4 and 16, in each of the two ways.
fn each_tuner(longest_round_steps: Int) -> Tuner {
  each(
    Tuner.new(1.0, 16.0, 3, longest_round_steps: longest_round_steps),
    Tuner.from_temperatures([1.0, 4.0, 16.0], longest_round_steps: longest_round_steps),
  )
}

test "rounds double until they reach the longest, frozen or not" {
  var tuner = each_tuner(100)
  if each(false, true) { tuner.freeze() }
  ended = rounds_ended_in(edit tuner, 412)
  expect ended.map(((step, _)) => step) == [16, 48, 112, 212, 312, 412]
  expect ended.map(((_, round)) => round.number) == [1, 2, 3, 4, 5, 6]
  expect ended.map(((_, round)) => round.steps) == [16, 32, 64, 100, 100, 100]
  expect ended.map(((_, round)) => round.round_trips) == [6, 16, 32, 50, 50, 50]
  expect tuner.round_trips() == 204
}

test "rounds go on doubling with no longest round, or a distant one" {
  var tuner = if each(false, true) {
    each_tuner(each(1_000_000, Int.max_value()))
  } else {
    Tuner.new(1.0, 16.0, 3)
  }

  expect rounds_ended_in(edit tuner, 240).map(((step, _)) => step) == [16, 48, 112, 240]
}

test "the first round is held to the longest too" {
  var tuner = each_tuner(10)
  ended = rounds_ended_in(edit tuner, 30)
  expect ended.map(((step, round)) => (step, round.round_trips)) == [(10, 3), (20, 5), (30, 5)]
}

test "with a longest round of 1, every step ends a round" {
  var tuner = each_tuner(1)
  expect rounds_ended_in(edit tuner, 100).map(((step, _)) => step)
    == List.filled_by(100, index => index + 1)
}

fn is_stopped(start: concurrent fn() -> Tuner fails LadderError) -> Bool {
  _ = tasks.isolated(() => start()) catch tasks.StopReport(_) { return true }
  false
}

test "a longest round of under 1 step panics, as such a first round does" {
  sim.allow_panics(3)

  steps = each(0, -1, Int.min_value())
  expect is_stopped(() => Tuner.new(1.0, 16.0, 3, first_round_steps: steps))
  expect is_stopped(() => Tuner.new(1.0, 16.0, 3, longest_round_steps: steps))
  expect is_stopped(() => Tuner.from_temperatures([1.0, 4.0], longest_round_steps: steps))
}

test "the longest round still applies after the number of copies changes" {
  var tuner = each_tuner(20)
  expect rounds_ended_in(edit tuner, 40).map(((step, _)) => step) == [16, 36]
  _ = tuner.resize(2)
  ended = rounds_ended_in(edit tuner, 40)
  expect ended.map(((step, round)) => (step, round.number)) == [(60, 3), (80, 4)]
  expect ended.all(((_, round)) => round.steps == 20 and round.round_trips == 10)
}

test "a round that's held to the longest suggests a ladder, and moves to it unless it's frozen" {
  var tuner = Tuner.from_temperatures([1.0, 4.0, 64.0], longest_round_steps: 20)
  run_with_equal_energies(edit tuner, 56)
  if each(false, true) { tuner.freeze() }
  run_with_rung_energies(edit tuner, 20, [0.0, 0.0, F64.infinity()])
  expect last_round(tuner).temperatures_for(3) == [1.0, 16.0, 64.0]
  expect tuner.temperatures() == [1.0, if tuner.is_frozen { 4.0 } else { 16.0 }, 64.0]
}
