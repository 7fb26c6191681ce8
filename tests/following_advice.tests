// Whether tuning still finds good ladders when the number of copies changes along the way.

import random
import tempering { Round, Tuner }
import ./landscapes { Landscape }

test "one tuner follows its advice from 4 copies to the 49 or so that 200 dimensions need" {
  set_time_limit(120s)

  var rng = random.new(each(0..20)), tuner = Tuner.new(1.0, 100.0, 4)
  bowl = Landscape.bowl(200)
  for _ in 0..8 {
    round = bowl.run(edit tuner, 1, edit rng)
    _ = tuner.resize(round.advice().copies())
  }

  expect 47 <= tuner.copies() <= 51
  expect bowl.run(edit tuner, 1, edit rng).rejection_rates.all(rate => 0.4 <= rate <= 0.6)
}

// Tunes 24 copies on a huge penalty for eight rounds, and returns the next three, with 10 copies.
fn rounds_after_shrinking(seed: Int) -> List<Round> {
  var rng = random.new(seed), tuner = Tuner.new(0.1, F64.infinity(), 24)
  penalty_search = Landscape.constrained(1e9)
  _ = penalty_search.run(edit tuner, 8, edit rng)
  _ = tuner.resize(10)
  List.filled_by(3, _ => penalty_search.run(edit tuner, 1, edit rng))
}

test "the gap at a huge penalty stays closed after shrinking to the advised copies" {
  set_time_limit(120s)

  good_runs = List.filled_by(20, rounds_after_shrinking).count(rounds => {
    rounds.all(round => round.rejection_rates.all(rate => rate <= 0.75))
      and rounds[2].round_trips >= 750
  })

  expect good_runs >= 19
}
