// Tuning when an end is far colder or hotter than it needs to be, as it is for a user who means
// "about zero" or "very hot". The gap next to such an end is wide, and most of it rejects nothing.

import random
import tempering { Tuner }
import ./helpers { unevenness }
import ./landscapes { Landscape, Posterior }

test "a ladder from nearly zero that's frozen after ten rounds still has its round trips" {
  var rng = random.new(each(0..20)), tuner = Tuner.new(1e-9, 10.0, 9)
  landscape = Landscape.switches(100)
  _ = landscape.run(edit tuner, 10, edit rng)
  tuner.freeze()

  // From a coldest temperature of 0.1, there are about 240.
  expect landscape.run(edit tuner, 1, edit rng).round_trips > 200
}

test "a ladder up to a huge temperature stays even once it's tuned" {
  var rng = random.new(each(0..8)), tuner = Tuner.new(1.0, 1e30, 16)
  landscape = Landscape.posterior(Posterior { width: 100.0 })
  _ = landscape.run(edit tuner, 7, edit rng)
  for _ in 0..3 {
    expect unevenness(landscape.run(edit tuner, 1, edit rng)) < 0.15
  }
}

test "the temperatures suggested for more copies waste none on a far end" {
  (landscape, coldest, hottest) = each(
    (Landscape.switches(100), 1e-9, 10.0),
    (Landscape.posterior(Posterior { width: 100.0 }), 1.0, 1e30),
  )

  var rng = random.new(each(1, 2, 3)), tuner = Tuner.new(coldest, hottest, 15)
  suggested = landscape.run(edit tuner, 9, edit rng).temperatures_for(25)
  var larger = Tuner.from_temperatures(suggested, first_round_steps: 4096)
  expect unevenness(landscape.run(edit larger, 1, edit rng)) < 0.15
}

type Switches = Int where 20 <= it <= 100
type Near = Int where 0 <= it <= 30
type Far = Int where 0 <= it <= 300

// Returns how uneven rounds 7 and 8 are, with about as many copies as are worth running. The ends
// are these many powers of ten beyond the temperatures that matter.
fn late_unevenness(switches: Switches, too_cold: Int, too_hot: Int, seed: u32) -> (F64, F64) {
  coldest = 0.1 / F64(10).powi(too_cold)
  hottest = 10.0 * F64(10).powi(too_hot)
  var rng = random.new(seed), tuner = Tuner.new(coldest, hottest, 2 + 3 * switches.isqrt() / 2)
  landscape = Landscape.switches(switches)
  seventh = landscape.run(edit tuner, 7, edit rng)
  (unevenness(seventh), unevenness(landscape.run(edit tuner, 1, edit rng)))
}

test "an even ladder stays even" (switches: Switches, too_cold: Far, too_hot: Far, seed: u32) {
  (seventh, eighth) = late_unevenness(switches, too_cold, too_hot, seed)
  if seventh < 0.1 { expect eighth < 0.2 }
}

// Further out it can take a round or two longer.
test "a ladder is even by round 8" (switches: Switches, too_cold: Near, too_hot: Near, seed: u32) {
  (_, eighth) = late_unevenness(switches, too_cold, too_hot, seed)
  expect eighth < 0.2
}

test "a ladder whose ends are both as far out as can be is even by round 10" {
  var rng = random.new(each(0..8)), tuner = Tuner.new(1e-300, 1e300, 8)
  expect unevenness(Landscape.switches(20).run(edit tuner, 10, edit rng)) < 0.2
}

test "a ladder stays even though its first round had a rung among those that matter" {
  (seventh, eighth) = late_unevenness(switches: 27, too_cold: 300, too_hot: 299, seed: 4)
  expect seventh < 0.1 and eighth < 0.2
}
