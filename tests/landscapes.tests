// Landscapes whose energies can be sampled exactly at any temperature, so that the best ladder is
// known, and only the tuner is under test.

import random { Rng }
import tempering { Round, Tuner }
import ./helpers { finish_round, run_rounds, step_with_rng }

pub type Landscape =
  // Energies are normal with this deviation. The best ladder has equal steps in 1 / temperature,
  // and a step of s rejects erf(s * deviation / 2) of its swaps.
  | normal(deviation: F64)
  // Like `normal(3.0)`, but it melts at temperature 1, where its energy jumps by this much.
  | melting(latent_heat: F64)
  // This many switches, each of which costs 1 if it's on. Below a temperature of about 0.1 they're
  // all off, so colder rungs are all alike.
  | switches(count: Int)
  // `switches(20)`, plus this penalty for a broken constraint. At a temperature T, the odds that
  // it's broken are exp(20 - penalty / T) to 1.
  | constrained(penalty: F64)
  // A bowl in this many dimensions, which is at least 2. Its energy is the temperature times half
  // the sum of that many squared standard normal numbers.
  | bowl(dimensions: Int)
  | posterior(Posterior)
  // Like that, but nine in ten of the states at an infinite temperature have this energy.
  | mostly_forbidden(Posterior, energy: F64)

// A normal posterior under a normal prior that's `width` times as wide, at a temperature of `unit`.
// Its best state has the energy `lowest`.
pub data Posterior { width: F64, parameters: Int = 5, unit: F64 = 1.0, lowest: F64 = 0.0 }

fn Posterior.sample(self, temperature: F64, edit rng: Rng) -> F64 {
  var squares = 0.0
  for _ in 0..@parameters { squares += rng.normal().powi(2) }
  @lowest + 0.5 * squares / (1.0 / temperature + 1.0 / (@unit * @width.powi(2)))
}

// Draws from the binomial distribution, by walking up it until a uniform number is used up.
fn sample_switches(count: Int, temperature: F64, edit rng: Rng) -> F64 {
  odds = (-1.0 / temperature).exp()
  var on = 0, chance = (1.0 + odds).powi(-count), left = rng.float()
  while left >= chance and on < count {
    left -= chance
    chance *= odds * F64(count - on) / F64(on + 1)
    on += 1
  }

  F64(on)
}

// Half the sum of n squared normal numbers has the gamma distribution of shape n / 2. This draws
// from that exactly, and far faster, by the method of Marsaglia and Tsang (2000).
fn sample_gamma(shape: F64, edit rng: Rng) -> F64 {
  center = shape - 1.0 / 3.0
  loop {
    normal = rng.normal()
    cube = (1.0 + normal / (9.0 * center).sqrt()).powi(3)
    if cube > 0.0 and rng.float().ln() < 0.5 * normal.powi(2) + center * (1.0 - cube + cube.ln()) {
      return center * cube
    }
  }
}

fn Landscape.sample(self, temperature: F64, edit rng: Rng) -> F64 {
  match self {
    :normal(deviation) => deviation * (rng.normal() - deviation / temperature)
    :melting(latent_heat) => {
      is_molten = rng.chance(1.0 / (1.0 + (latent_heat * (1.0 / temperature - 1.0)).exp()))
      3.0 * (rng.normal() - 3.0 / temperature) + if is_molten { latent_heat } else { 0.0 }
    }
    :switches(count) => sample_switches(count, temperature, edit rng)
    :constrained(penalty) => {
      is_broken = rng.chance(1.0 / (1.0 + (penalty / temperature - 20.0).exp()))
      sample_switches(20, temperature, edit rng) + if is_broken { penalty } else { 0.0 }
    }
    :bowl(dimensions) => temperature * sample_gamma(F64(dimensions) / 2.0, edit rng)
    :posterior(posterior) => posterior.sample(temperature, edit rng)
    :mostly_forbidden(posterior, energy) => {
      is_forbidden = not temperature.is_finite() and rng.chance(0.9)
      if is_forbidden { energy } else { posterior.sample(temperature, edit rng) }
    }
  }
}

// Runs until that many more rounds have finished, and returns the last.
pub fn Landscape.run(self, edit tuner: Tuner, rounds: Int, edit rng: Rng) -> Round {
  run_rounds(edit tuner, rounds, (edit running) => {
    energies = List.filled_by(running.copies(), id => @sample(running.temperature_of(id), edit rng))
    step_with_rng(edit running, energies, edit rng)
  })
}

// Runs a round in which a gap's chance of a swap is the ratio of its temperatures to the power of
// `steepness`. Those above `busy_up_to` are all alike, but the top gap rejects `top_rate` or more.
pub fn run_smooth(
  edit tuner: Tuner,
  steepness: F64,
  busy_up_to: F64,
  top_rate: F64 = 0.0,
) -> Round {
  rungs = tuner.temperatures()
  var energies: List<F64> = [0.0]
  for gap in 0..rungs.size - 1 {
    (cold, hot) = (rungs[gap], rungs[gap + 1])
    var barrier = steepness * (min(hot, busy_up_to) / min(cold, busy_up_to)).ln()
    if gap == rungs.size - 2 { barrier -= (1.0 - top_rate).ln() }
    energies.push(energies[gap] + barrier * cold / (1.0 - cold / hot))
  }

  finish_round(edit tuner, energies)
}
