// Whether tuning still finds good ladders when the rounds are held to a longest one.

import random
import tempering { Tuner }
import ./helpers { unevenness }
import ./landscapes { Landscape }

test "rounds of at most 256 steps even out a badly guessed ladder" {
  guess = [1.0, 1.1, 1.2, 1.3, 1.4, 1.5, 1.6, 100.0]
  var tuner = Tuner.from_temperatures(guess, longest_round_steps: 256)
  var rng = random.new(each(0..20))
  round = Landscape.bowl(4).run(edit tuner, 12, edit rng)
  expect tuner.steps == 2288 and round.rejection_rates.all(rate => 0.3 <= rate <= 0.65)
}

test "rounds of at most 512 steps close the gap at a huge penalty" {
  set_time_limit(120s)

  rounds = List.filled_by(20, seed => {
    var tuner = Tuner.new(0.1, 1e11, 16, longest_round_steps: 512), rng = random.new(seed)
    round = Landscape.constrained(1e9).run(edit tuner, 12, edit rng)
    expect tuner.steps == 4080
    round
  })

  good_runs = rounds.count(round => {
    round.rejection_rates.all(rate => rate <= 0.5) and round.round_trips >= 20
  })

  expect good_runs >= 19
}

test "the gap at a huge penalty stays closed long after the rounds that closed it" {
  set_time_limit(120s)

  var tuner = Tuner.new(0.1, 1e11, 8, longest_round_steps: 512), rng = random.new(each(0..4))
  penalty_search = Landscape.constrained(1e9)
  _ = penalty_search.run(edit tuner, 20, edit rng)
  for _ in 0..130 {
    expect penalty_search.run(edit tuner, 1, edit rng).rejection_rates.all(rate => rate <= 0.75)
  }
}

test "after many rounds, the ladder still evens out once a penalty has moved or gone" {
  set_time_limit(120s)

  var tuner = Tuner.new(0.1, 1e11, 16, longest_round_steps: 256), rng = random.new(each(0..4))
  _ = Landscape.constrained(1e9).run(edit tuner, 60, edit rng)
  changed = each(Landscape.constrained(1e6), Landscape.switches(20))
  expect unevenness(changed.run(edit tuner, 10, edit rng)) <= 0.25
}
