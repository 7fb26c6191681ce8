// Judges each new ladder by the reports that led to it, and shares no code with the tuner. The
// tuner goes from a share of the rejections to a temperature, so this goes the other way.

import random { Rng }
import tempering { Tuner }
import ./helpers { step_with_rng }

// The ladder that a round ran on, and the energy on each rung at each of its steps.
data Record { temperatures: List<F64>, steps: List<List<F64>> = [] }

fn Record.rejection(self, gap: Int, energies: [F64]) -> F64 {
  inverse_step = 1.0 / @temperatures[gap] - 1.0 / @temperatures[gap + 1]
  1.0 - min(1.0, (inverse_step * (energies[gap] - energies[gap + 1])).exp())
}

// The typical rise that a gap rejected, or zero if it rejected none.
fn Record.scale(self, gap: Int) -> F64 {
  rejected = @steps.filter(energies => @rejection(gap, energies) > 0.0)
  if rejected.is_empty() { return 0.0 }

  weights = rejected.sum(energies => @rejection(gap, energies))
  powers = rejected.sum(energies => {
    @rejection(gap, energies) / (energies[gap + 1] - energies[gap]).pow(1.0 / 16.0)
  })

  (weights / powers).powi(16)
}

fn Record.rate(self, gap: Int) -> F64 {
  @steps.sum(energies => @rejection(gap, energies)) / F64(@steps.size)
}

fn Record.width(self, gap: Int) -> F64 {
  (cold, hot) = (@temperatures[gap], @temperatures[gap + 1])
  if hot.is_finite() { (hot / cold).ln() } else { (max(cold, @scale(gap)) / cold).ln() + 1.0 }
}

// The width that a gap's rejections would fill at the density of its neighbor's.
fn Record.busy_width(self, gap: Int, neighbor: Int) -> F64 {
  if @rate(neighbor) == 0.0 or @rate(gap) == 0.0 { return @width(gap) }
  min(@width(gap), -(1.0 - @rate(gap)).ln() * @width(neighbor) / @rate(neighbor))
}

// How much of a gap's rejections lie below a temperature, from 0 to 1.
fn Record.share_below(self, gap: Int, temperature: F64) -> F64 {
  (cold, hot) = (@temperatures[gap], @temperatures[gap + 1])
  if temperature <= cold { return 0.0 }
  if temperature >= hot { return 1.0 }
  if hot.is_finite() {
    (up, down) = ((temperature / cold).ln(), (hot / temperature).ln())
    if gap == 0 { return max(1.0 - down / @busy_width(gap, gap + 1), 0.0) }
    if gap == @temperatures.size - 2 { return min(up / @busy_width(gap, gap - 1), 1.0) }

    cold_half = min(up / @busy_width(gap, gap - 1), 0.5)
    return cold_half + max(0.5 - down / @busy_width(gap, gap + 1), 0.0)
  }

  bend = max(cold, @scale(gap))
  below_bend = (min(temperature, bend) / cold).ln()
  above_bend = 1.0 - bend / max(temperature, bend)
  (below_bend + above_bend) / ((bend / cold).ln() + 1.0)
}

fn Record.rejections_below(self, temperature: F64) -> F64 {
  var total = 0.0
  for gap in 0..@temperatures.size - 1 {
    total += @share_below(gap, temperature) * @steps.sum(energies => @rejection(gap, energies))
  }

  total
}

type Copies = Int where 3 <= it <= 8

// Runs a round of this many steps on random reports.
fn record_round(edit tuner: Tuner, steps: Int, edit rng: Rng) -> Record {
  copies = tuner.copies()
  var record = Record { temperatures: tuner.temperatures() }
  for _ in 0..steps {
    // These differ so widely in size that some rises are nearly always accepted, and some never.
    energies = List.filled_by(copies, _ => F64(10).pow(8.0 * rng.float() - 2.0))
    record.steps.push(List.filled_by(copies, rung => energies[tuner.copy_at(rung)]))
    step_with_rng(edit tuner, energies, edit rng)
  }

  record
}

test "each new rung has its share of a first round's rejections below it" (
  copies: Copies,
  seed: u32,
) {
  hottest = each(1e4, F64.infinity())
  var tuner = Tuner.new(1.0, hottest, copies), rng = random.new(seed)
  for round in 0..7 {
    tuner = Tuner.from_temperatures(tuner.temperatures(), first_round_steps: 1 << round)
    record = record_round(edit tuner, 1 << round, edit rng)
    share = record.rejections_below(hottest) / F64(copies - 1)
    for rung, temperature in tuner.temperatures() {
      expect record.rejections_below(temperature).is_near(share * F64(rung), 1e-6)
    }
  }
}

test "the latest round alone decides which gap each new rung is in" (copies: Copies, seed: u32) {
  hottest = each(1e4, F64.infinity())
  var tuner = Tuner.new(1.0, hottest, copies, first_round_steps: 1), rng = random.new(seed)
  for round in 0..7 {
    record = record_round(edit tuner, 1 << round, edit rng)
    share = record.rejections_below(hottest) / F64(copies - 1)
    for rung, temperature in tuner.temperatures() {
      cold = record.temperatures.last_where(each => each <= temperature) else panic("below an end")
      hot = record.temperatures.first_where(each => each >= temperature) else panic("above an end")
      expect record.rejections_below(cold) - 1e-6 <= share * F64(rung)
      expect share * F64(rung) <= record.rejections_below(hot) + 1e-6
    }
  }
}
