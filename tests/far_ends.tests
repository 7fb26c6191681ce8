// Tuning when an end is far colder or hotter than it needs to be, as it is for a user who means
// "about zero" or "very hot". The gap next to such an end is wide, and most of it rejects nothing.

import random
import tempering { Tuner }
import ./landscapes { Landscape, Posterior, unevenness }

test "a ladder from nearly zero that's frozen after ten rounds still has its round trips" {
  var rng = random.new(each(0..20)), tuner = Tuner.new(1e-9, 10.0, 9)
  landscape = Landscape.switches(100)
  _ = landscape.run(edit tuner, 10, edit rng)
  tuner.freeze()

  // From a coldest temperature of 0.1, there are about 240.
  expect landscape.run(edit tuner, 1, edit rng).round_trips > 200
}

test "a ladder up to a huge temperature stays even once it's tuned" {
  var rng = random.new(each(0..8)), tuner = Tuner.new(1.0, 1e30, 16)
  landscape = Landscape.posterior(Posterior { width: 100.0 })
  _ = landscape.run(edit tuner, 7, edit rng)
  for _ in 0..3 {
    expect unevenness(landscape.run(edit tuner, 1, edit rng)) < 0.15
  }
}

test "the temperatures suggested for more copies waste none on a far end" {
  (landscape, coldest, hottest) = each(
    (Landscape.switches(100), 1e-9, 10.0),
    (Landscape.posterior(Posterior { width: 100.0 }), 1.0, 1e30),
  )

  var rng = random.new(each(1, 2, 3)), tuner = Tuner.new(coldest, hottest, 15)
  suggested = landscape.run(edit tuner, 9, edit rng).temperatures_for(25)
  var larger = Tuner.from_temperatures(suggested, first_round_steps: 4096)
  expect unevenness(landscape.run(edit larger, 1, edit rng)) < 0.15
}
