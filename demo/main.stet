// Looks for a short tour of some towns. The first ladder is a wild guess, with most of its rungs
// far too cold or far too hot, and the tuner moves them to where they're needed.

import random
import tempering { Round, Tuner }
import ./tours { Tour, Town }

const town_count = 25
const copies = 16
const moves_per_step = 200
const tuning_rounds = 8
const frozen_rounds = 1

fn print_round(round: Round) {
  steps = "{round.steps}".pad_start(5)
  trips = "{round.round_trips}".pad_start(5)
  rates = round.rejection_rates.map(rate => (100.0 * rate).to_fixed(0).pad_start(3)).join(" ")
  Console.print("{steps}  {trips}  {rates}  {round.advice()}")
}

fn main() {
  var rng = random.new(1)
  towns = List.filled_by(town_count, _ => Town { x: rng.float(), y: rng.float() })
  var tours = List.filled(copies, Tour { towns }), shortest = F64.infinity()
  var tuner = Tuner.new(coldest: 0.0001, hottest: 100.0, copies)

  Console.print("steps  trips  % of swaps rejected at each gap, from cold to hot")
  while tuner.rounds_finished() < tuning_rounds + frozen_rounds {
    for copy_id in 0..copies {
      for _ in 0..moves_per_step {
        tours[copy_id].try_move(tuner.temperature_of(copy_id), edit rng)
      }
    }

    lengths = tours.map(tour => tour.length())
    for length in lengths { shortest = min(shortest, length) }

    rounds_before = tuner.rounds_finished()
    _ = tuner.step(lengths, List.filled_by(tuner.draws_per_step(), _ => rng.float()))
    if tuner.last_round is some(round) and round.number > rounds_before {
      print_round(round)
      if round.number == tuning_rounds { tuner.freeze() }
    }
  }

  Console.print("Frozen ladder: {tuner.temperatures().map(each => each.to_fixed(4)).join(" ")}")
  Console.print("Shortest tour: {shortest.to_fixed(3)}")
}
