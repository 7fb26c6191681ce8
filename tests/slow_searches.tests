// Real searches, which take one small Metropolis move between reports. So each energy is close to
// the one before, and a copy takes many steps to catch up with a new temperature. The seeds are
// fixed, and each tolerance held on 200 others.

import random { Rng }
import tempering { Round, Tuner }
import ./helpers { run_rounds, step_with_rng, unevenness }
import ./landscapes { Landscape, Posterior }

const infinity = F64.infinity()
const prior_width = 100.0

// Ten times the scale of the prior's energies, as a user who knew that scale would choose.
pub const finite_hottest = 1e5

pub type Problem =
  // The same as `Posterior { width: prior_width, parameters: 1 }`.
  | posterior
  // Two wells, at -1 and 1, with a barrier between them. The left one is a little higher.
  | double_well
  // The same as `posterior`, but a copy that's out at 1e6 is in a forbidden state, and stuck there.
  | posterior_with_trap

fn Problem.energy(self, x: F64) -> F64 {
  match self {
    :posterior => 0.5 * x * x
    :double_well => 20.0 * (x * x - 1.0).powi(2) - 0.1 * x
    :posterior_with_trap => if x.abs() > 1e5 { infinity } else { 0.5 * x * x }
  }
}

// Proposes a move that's small beside the range of states at this temperature.
fn Problem.moved(self, x: F64, temperature: F64, edit rng: Rng) -> F64 {
  (stride, prior_weight) = match self {
    :posterior | :posterior_with_trap => {
      prior_weight = 1.0 / prior_width.powi(2)
      (0.3 / (1.0 / temperature + prior_weight).sqrt(), prior_weight)
    }
    :double_well => (0.05 * temperature.sqrt(), 0.0)
  }

  proposal = x + stride * rng.normal()
  prior_gain = 0.5 * prior_weight * (x * x - proposal * proposal)
  gain = (@energy(x) - @energy(proposal)) / temperature + prior_gain
  if rng.float() < gain.exp() { proposal } else { x }
}

pub type Search { problem: Problem, tuner: Tuner, pub states: List<F64>, rng: Rng }

pub fn Search.new(problem: Problem, take tuner: Tuner, start: F64, seed: u32) -> Search {
  Search { problem, states: List.filled(tuner.copies(), start), tuner, rng: random.new(seed) }
}

fn Problem.step(self, edit tuner: Tuner, edit states: List<F64>, edit rng: Rng) {
  for copy_id, edit x in states { x = @moved(x, tuner.temperature_of(copy_id), edit rng) }
  step_with_rng(edit tuner, states.map(x => @energy(x)), edit rng)
}

pub fn Search.run_through_round(edit self, number: Int) -> Round {
  run_rounds(edit @tuner, number - @tuner.rounds_finished(), (edit running) => {
    @problem.step(edit running, edit @states, edit @rng)
  })
}

// The largest ratio between a finite rung and the one that tuning finds from independent samples.
pub fn Search.distance_from_best_ladder(self) -> F64 {
  temperatures = @tuner.temperatures()
  var best = Tuner.new(1.0, temperatures[temperatures.size - 1], temperatures.size)
  var rng = random.new(1), worst = 1.0
  landscape = Landscape.posterior(Posterior { width: prior_width, parameters: 1 })
  _ = landscape.run(edit best, 10, edit rng)
  for rung in 1..temperatures.size - 1 {
    ratio = temperatures[rung] / best.temperatures()[rung]
    worst = max(worst, max(ratio, 1.0 / ratio))
  }

  worst
}

test "a slow search ends up on the same ladder as a fast one, from a good start or a bad one" {
  tuner = Tuner.new(1.0, each(finite_hottest, 1e30, infinity), 8)
  var search = Search.new(:posterior, tuner, start: each(0.0, prior_width), seed: each(1, 2))
  round = search.run_through_round(12)
  expect unevenness(round) < 0.12
  expect search.distance_from_best_ladder() < 1.4
  expect round.round_trips > 1300

  // The rates add up to nearly 2.75, which is the line between two counts.
  expect round.advice() is :about(6 | 7)
}

// The exact share of a temperature's samples that are in the left well.
fn left_share(temperature: F64) -> F64 {
  weights = List.filled_by(6000, index => {
    (-Problem.double_well.energy((F64(index) - 2999.5) / 1000.0) / temperature).exp()
  })

  weights[..3000].sum() / weights.sum()
}

// Freezes the ladder, and returns the share of each rung's samples that are in the left well.
fn Search.sample_left_shares(edit self, steps: Int) -> List<F64> {
  @tuner.freeze()
  var visits = List.filled(@states.size, 0)
  for _ in 0..steps {
    @problem.step(edit @tuner, edit @states, edit @rng)
    for copy_id, x in @states {
      if x < 0.0 { visits[@tuner.rung_of(copy_id)] += 1 }
    }
  }

  visits.map(count => F64(count) / F64(steps))
}

test "tuning lets a cold search cross a barrier, and then each rung samples its own temperature" {
  tuner = Tuner.from_temperatures([0.1, 0.11, 0.12, 0.13, 0.14, 100.0])
  var search = Search.new(:double_well, tuner, start: 1.0, seed: each(1, 2))
  var untuned = copy search
  untuned.tuner.freeze()
  round = search.run_through_round(11)
  expect round.round_trips > 2 * untuned.run_through_round(11).round_trips

  shares = search.sample_left_shares(200_000)
  for rung, temperature in search.tuner.temperatures() {
    expect shares[rung].is_near(left_share(temperature), 0.04)
  }
}
