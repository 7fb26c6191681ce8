// Tuning on searches that have a narrow band of rejections at a drawn place. The reports are made
// to give each gap its exact rate, so there's no noise, and a failure is never bad luck.

import tempering { Round, Tuner }
import ./helpers { finish_round, unevenness }

// The ladder spans twelve powers of ten. A little is rejected all through the coldest two, and the
// rest in a band that's this many tenths of a power up, and this many times narrower than one.
data Band { place: Place, sharpness: Sharpness }

type Place = Int where 5 <= it <= 115
type Sharpness = Int where 10 <= it <= 50

// The advice is for 7 or 8.
type Copies = Int where 8 <= it <= 12

// The share of a temperature's states that are on the band's hot side.
fn Band.molten(self, temperature: F64) -> F64 {
  1.0 / (1.0 + (F64(@sharpness) * (F64(@place) / 10.0 - temperature.log10())).exp())
}

// How far the energy has to rise across a gap for it to reject its share of the swaps.
fn rise_across(maybe_band: Band?, cold: F64, hot: F64) -> F64 {
  background = 1.5 * (min(hot.log10(), 2.0) - min(cold.log10(), 2.0))
  band = maybe_band else return background / (1.0 / cold - 1.0 / hot)
  chance = (1.0 - (band.molten(hot) - band.molten(cold))) * (-background).exp()
  rise = -max(chance, 1e-9).ln() / (1.0 / cold - 1.0 / hot)

  // A gap that spans the whole band sees the whole jump in the energy.
  jump = F64(band.sharpness) * F64(10).pow(F64(band.place) / 10.0)
  if chance < 1e-9 { max(rise, jump) } else { rise }
}

fn run_round(band: Band?, edit tuner: Tuner) -> Round {
  var by_rung: List<F64> = [0.0]
  for gap in 0..tuner.copies() - 1 {
    (cold, hot) = (tuner.temperatures()[gap], tuner.temperatures()[gap + 1])
    by_rung.push(by_rung[gap] + rise_across(band, cold, hot))
  }

  finish_round(edit tuner, by_rung)
}

test "the gap at a narrow band is closed, and stays closed" (band: Band, copies: Copies) {
  var tuner = Tuner.new(1.0, each(1e12, F64.infinity()), copies, first_round_steps: 1)
  for _ in 0..10 { _ = run_round(band, edit tuner) }
  for _ in 0..3 {
    expect run_round(band, edit tuner).rejection_rates.all(rate => rate < 0.9)
  }
}

type Rounds = Int where 1 <= it <= 8

test "a band that's gone leaves no mark on the ladder" (band: Band, copies: Copies, lasts: Rounds) {
  var tuner = Tuner.new(1.0, each(1e12, F64.infinity()), copies, first_round_steps: 1)
  for _ in 0..lasts { _ = run_round(band, edit tuner) }
  for _ in 0..4 { _ = run_round(none, edit tuner) }
  expect unevenness(run_round(none, edit tuner)) < 0.15
}
