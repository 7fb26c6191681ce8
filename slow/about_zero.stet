// Checks at full size that the demo's search tunes about as well from "about zero" as from 0.001.
// It takes a few minutes, so tests/about_zero.tests has a smaller search for every day. Build it
// with `stet build slow/about_zero.stet -o tmp/about_zero`, and run `tmp/about_zero`.

import tempering { Round, Tuner }
import /demo/tours { Search }

// Tunes on 100 towns, and returns round 12.
fn tune(coldest: F64, copies: Int, seed: Int, follows_advice: Bool = false) -> Round {
  tuner = Tuner.new(coldest, 100.0, copies)
  var search = Search.new(tuner, town_count: 100, moves_per_step: 200, seed)
  for number in 1..12 {
    round = search.run_through_round(number)
    if follows_advice { search.resize(round.advice().copies()) }
  }

  search.run_through_round(12)
}

// Prints how the round went, and returns whether it's within these limits.
fn is_within(round: Round, most_cold: Int, most_shut: Int, most_advised: Int) -> Bool {
  cold = round.temperatures().count(temperature => temperature < 0.001)
  shut = round.rejection_rates.count(rate => rate > 0.75)
  Console.print("{cold} rungs below 0.001, {shut} gaps over 75%, {round.advice()}")
  cold <= most_cold and shut <= most_shut and 42 <= round.advice().copies() <= most_advised
}

fn main() -> u8 {
  var verdicts = List<Bool>()
  for seed in 1..=3 {
    Console.print("Seed {seed}: from 0.001, from 1e-9, and from 1e-9 following the advice")
    verdicts.push(is_within(tune(0.001, 46, seed), most_cold: 0, most_shut: 0, most_advised: 52))
    for round in [tune(1e-9, 46, seed), tune(1e-9, 16, seed, follows_advice: true)] {
      verdicts.push(is_within(round, most_cold: 15, most_shut: 6, most_advised: 60))
    }
  }

  if verdicts.has(false) { 1 } else { 0 }
}
