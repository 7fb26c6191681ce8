// Looks for a short tour of some towns. The first ladder is a wild guess, with most of its rungs
// far too cold or far too hot, and the tuner moves them to where they're needed.

import tempering { Round, Tuner }
import ./tours { Search }

const town_count = 25
const copies = 16
const moves_per_step = 200
const tuning_rounds = 8
const frozen_rounds = 1

fn print_round(round: Round) {
  steps = "{round.steps}".pad_start(5)
  trips = "{round.round_trips}".pad_start(5)
  rates = round.rejection_rates.map(rate => (100.0 * rate).to_fixed(0).pad_start(3)).join(" ")
  Console.print("{steps}  {trips}  {rates}  {round.advice()}")
}

fn main() {
  tuner = Tuner.new(coldest: 0.0001, hottest: 100.0, copies)
  var search = Search.new(tuner, town_count, moves_per_step, seed: 1)

  Console.print("steps  trips  % of swaps rejected at each gap, from cold to hot")
  for number in 1..=tuning_rounds + frozen_rounds {
    print_round(search.run_through_round(number))
    if number == tuning_rounds { search.tuner.freeze() }
  }

  temperatures = search.tuner.temperatures().map(each => each.to_fixed(4))
  Console.print("Frozen ladder: {temperatures.join(" ")}")
  Console.print("Shortest tour: {search.shortest.to_fixed(3)}")
}
