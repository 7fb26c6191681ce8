// The ways that tests drive a tuner and read it. They use only what a caller could.

import random { Rng }
import tempering { Origin, ReportError, Round, Tuner }

// Takes a step in which every random number is 0.5, so that a failure is never bad luck.
pub fn step_with_halves(edit tuner: Tuner, energies: [F64]) {
  _ = tuner.step(energies, List.filled(tuner.draws_per_step(), 0.5))
}

pub fn step_with_rng(edit tuner: Tuner, energies: [F64], edit rng: Rng) {
  _ = tuner.step(energies, List.filled_by(tuner.draws_per_step(), _ => rng.float()))
}

// Takes steps in which each rung has the same energy, whichever copy holds it.
pub fn run_with_rung_energies(edit tuner: Tuner, steps: Int, by_rung: [F64]) {
  for _ in 0..steps {
    step_with_halves(edit tuner, List.filled_by(tuner.copies(), id => by_rung[tuner.rung_of(id)]))
  }
}

// Takes steps in which each gap swaps on its turn.
pub fn run_with_equal_energies(edit tuner: Tuner, steps: Int) {
  run_with_rung_energies(edit tuner, steps, List.filled(tuner.copies(), 0.0))
}

// Takes steps until that many more rounds have finished, and returns the last.
pub fn run_rounds(
  edit tuner: Tuner,
  rounds: Int,
  take_step: fn(edit Tuner) fails ReportError,
) -> Round {
  goal = tuner.rounds_finished() + rounds
  while tuner.rounds_finished() < goal { take_step(edit tuner) }
  last_round(tuner)
}

// Runs to the end of the round that's under way, and returns it.
pub fn finish_round(edit tuner: Tuner, by_rung: [F64]) -> Round {
  run_rounds(edit tuner, 1, (edit running) => run_with_rung_energies(edit running, 1, by_rung))
}

pub fn last_round(tuner: Tuner) -> Round { tuner.last_round else panic("no round has finished") }

// The copy on each rung.
pub fn holders(tuner: Tuner) -> List<Size> {
  List.filled_by(tuner.copies(), rung => tuner.copy_at(rung))
}

// Whether each temperature is within this share of the one that's expected.
pub fn are_near(temperatures: [F64], expected: [F64], tolerance: F64 = 1e-12) -> Bool {
  temperatures.size == expected.size and every rung, wanted in expected {
    temperatures[rung] == wanted or (temperatures[rung] / wanted).is_near(1.0, tolerance)
  }
}

// How much more the worst gap rejected than the best.
pub fn unevenness(round: Round) -> F64 {
  rates = round.rejection_rates.sorted()
  rates[rates.size - 1] - rates[0]
}

pub fn continues(old_copy: Size) -> Origin { Origin { old_copy, is_new: false } }

pub fn new_from(old_copy: Size) -> Origin { Origin { old_copy, is_new: true } }
