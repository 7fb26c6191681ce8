// Tuning with about the advised number of copies, when many rejections come from one narrow band of
// temperatures, as they do with a huge penalty or a sharp phase change.

import random
import tempering { Round, Tuner }
import ./helpers { unevenness }
import ./landscapes { Landscape }

const penalty_search = Landscape.constrained(1e9)

// Tunes from the same start with each of twenty seeds, and returns each one's last round.
fn on_twenty_seeds(landscape: Landscape, start: Tuner, rounds: Int) -> List<Round> {
  List.filled_by(20, seed => {
    var tuner = copy start, rng = random.new(seed)
    landscape.run(edit tuner, rounds, edit rng)
  })
}

test "a huge penalty is crossed with 16 copies" {
  set_time_limit(120s)

  rounds = on_twenty_seeds(penalty_search, Tuner.new(0.1, 1e11, 16), rounds: 10)
  expect rounds.count(round => round.round_trips >= 450 and round.advice() is :about(_)) >= 18
}

test "a huge penalty is crossed with 8 copies" {
  set_time_limit(120s)

  rounds = on_twenty_seeds(penalty_search, Tuner.new(0.1, 1e11, 8), rounds: 10)
  expect rounds.count(round => round.round_trips >= 250) >= 18
}

test "a huge penalty is crossed below an infinite temperature" {
  set_time_limit(120s)

  rounds = on_twenty_seeds(penalty_search, Tuner.new(0.1, F64.infinity(), 12), rounds: 10)
  expect rounds.count(round => round.round_trips >= 300) >= 18
}

test "a sharp phase change is crossed with 8 copies" {
  set_time_limit(120s)

  rounds = on_twenty_seeds(:melting(1000.0), Tuner.new(0.6, 20.0, 8), rounds: 12)
  expect rounds.count(round => round.round_trips >= 1500) >= 18
}

test "a very sharp phase change is crossed with 12 copies" {
  set_time_limit(120s)

  rounds = on_twenty_seeds(:melting(10_000.0), Tuner.new(0.6, 20.0, 12), rounds: 12)
  expect rounds.count(round => round.round_trips >= 2000) >= 18
}

test "the ladder evens out again once a penalty is dropped" {
  set_time_limit(120s)

  var rng = random.new(each(0..20)), tuner = Tuner.new(0.1, 1e11, 16)
  _ = penalty_search.run(edit tuner, 8, edit rng)
  expect unevenness(Landscape.switches(20).run(edit tuner, 3, edit rng)) <= 0.15
}

test "the ladder evens out again once a phase change is gone" {
  set_time_limit(120s)

  var rng = random.new(each(0..20)), tuner = Tuner.new(0.6, 20.0, 8)
  _ = Landscape.melting(10_000.0).run(edit tuner, 8, edit rng)
  expect unevenness(Landscape.melting(0.0).run(edit tuner, 3, edit rng)) <= 0.15
}

test "a ladder that's frozen while it's still closing in on a band stays as it is" {
  set_time_limit(120s)

  var rng = random.new(each(0..20)), tuner = Tuner.new(0.1, 1e11, 8)
  _ = penalty_search.run(edit tuner, 3, edit rng)
  tuner.freeze()
  frozen = copy tuner.temperatures()
  _ = penalty_search.run(edit tuner, 7, edit rng)
  expect tuner.temperatures() == frozen
}
