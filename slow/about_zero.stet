// Checks at full size that the demo's search tunes about as well from "about zero" as from 0.001.
// It takes a few minutes, so tests/about_zero.tests has a smaller search for every day. Build it
// with `stet build slow/about_zero.stet -o tmp/about_zero`, and run `tmp/about_zero`.

import random
import tempering { Round, Tuner }
import /demo/tours { Tour, Town }

// Tunes on 100 towns, and returns round 12.
fn tune(coldest: F64, copies: Int, seed: Int, follows_advice: Bool = false) -> Round {
  var rng = random.new(seed), tuner = Tuner.new(coldest, 100.0, copies)
  towns = List.filled_by(100, _ => Town { x: rng.float(), y: rng.float() })
  var tours = List.filled(copies, Tour { towns })
  loop {
    for copy_id, edit tour in tours {
      for _ in 0..200 { tour.try_move(tuner.temperature_of(copy_id), edit rng) }
    }

    before = tuner.rounds_finished()
    draws = List.filled_by(tuner.draws_per_step(), _ => rng.float())
    _ = tuner.step(tours.map(tour => tour.length()), draws)
    if tuner.rounds_finished() == before { continue }

    round = copy tuner.last_round else panic("a round has just finished")
    if round.number == 12 { return round }
    if follows_advice {
      tours = tuner.resize(round.advice().copies()).map(origin => tours[origin.old_copy])
    }
  }
}

// Prints how the round went, and returns whether it's within these limits.
fn is_within(round: Round, most_cold: Int, most_shut: Int, most_advised: Int) -> Bool {
  cold = round.temperatures().count(temperature => temperature < 0.001)
  shut = round.rejection_rates.count(rate => rate > 0.75)
  Console.print("{cold} rungs below 0.001, {shut} gaps over 75%, {round.advice()}")
  cold <= most_cold and shut <= most_shut and 42 <= round.advice().copies() <= most_advised
}

fn main() -> u8 {
  var verdicts = List<Bool>()
  for seed in 1..=3 {
    Console.print("Seed {seed}: from 0.001, from 1e-9, and from 1e-9 following the advice")
    verdicts.push(is_within(tune(0.001, 46, seed), most_cold: 0, most_shut: 0, most_advised: 52))
    for round in [tune(1e-9, 46, seed), tune(1e-9, 16, seed, follows_advice: true)] {
      verdicts.push(is_within(round, most_cold: 15, most_shut: 6, most_advised: 60))
    }
  }

  if verdicts.has(false) { 1 } else { 0 }
}
