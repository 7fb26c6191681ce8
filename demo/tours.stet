// A search for a short tour of some towns.

import random { Rng }
import tempering { Round, Tuner }

// All the copies of the search, and the tuner that gives them their temperatures.
pub type Search {
  pub tuner: Tuner,
  // The length of the shortest tour that has been reported.
  pub readonly shortest: F64 = F64.infinity(),
  tours: List<Tour>,
  moves_per_step: Int,
  rng: Rng,
}

// Scatters the towns, and starts each copy on the same tour of them.
pub fn Search.new(take tuner: Tuner, town_count: Int, moves_per_step: Int, seed: Int) -> Search {
  var rng = random.new(seed)
  towns = List.filled_by(town_count, _ => Town { x: rng.float(), y: rng.float() })
  Search { tours: List.filled(tuner.copies(), Tour { towns }), tuner, moves_per_step, rng }
}

// Searches until this round has finished, and returns it.
pub fn Search.run_through_round(edit self, number: Int) -> Round {
  loop {
    if @tuner.last_round is some(round) and round.number >= number { return round }

    for copy_id, edit tour in @tours {
      for _ in 0..@moves_per_step { tour.try_move(@tuner.temperature_of(copy_id), edit @rng) }
    }

    lengths = @tours.map(tour => tour.length())
    for length in lengths { @shortest = min(@shortest, length) }
    _ = @tuner.step(lengths, List.filled_by(@tuner.draws_per_step(), _ => @rng.float()))
  }
}

pub fn Search.resize(edit self, copies: Int) {
  @tours = @tuner.resize(copies).map(origin => @tours[origin.old_copy])
}

data Town { x: F64, y: F64 }

fn distance(a: Town, b: Town) -> F64 { ((a.x - b.x).powi(2) + (a.y - b.y).powi(2)).sqrt() }

// One copy of the search. Its energy is its length.
data Tour { towns: List<Town> }

fn Tour.town(self, stop: Int) -> Town { @towns[stop % @towns.size] }

fn Tour.length(self) -> F64 {
  var length = 0.0
  for stop, town in @towns { length += distance(town, @town(stop + 1)) }
  length
}

// Tries reversing a stretch of the tour. The hotter it is, the likelier a longer tour is kept.
fn Tour.try_move(edit self, temperature: F64, edit rng: Rng) {
  (a, b) = (rng.below(@towns.size), rng.below(@towns.size))
  if a == b { return }

  (from, to) = (min(a, b), max(a, b))
  removed = distance(@town(from), @town(from + 1)) + distance(@town(to), @town(to + 1))
  added = distance(@town(from), @town(to)) + distance(@town(from + 1), @town(to + 1))
  if rng.float() < ((removed - added) / temperature).exp() { @towns[from + 1..to + 1].reverse() }
}
