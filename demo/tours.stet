// A search for a short tour of some towns.

import random { Rng }

pub data Town { x: F64, y: F64 }

fn distance(a: Town, b: Town) -> F64 { ((a.x - b.x).powi(2) + (a.y - b.y).powi(2)).sqrt() }

// One copy of the search. Its energy is its length.
pub data Tour { towns: List<Town> }

fn Tour.town(self, stop: Int) -> Town { @towns[stop % @towns.size] }

pub fn Tour.length(self) -> F64 {
  var length = 0.0
  for stop, town in @towns { length += distance(town, @town(stop + 1)) }
  length
}

// Tries reversing a stretch of the tour. The hotter it is, the likelier a longer tour is kept.
pub fn Tour.try_move(edit self, temperature: F64, edit rng: Rng) {
  (a, b) = (rng.below(@towns.size), rng.below(@towns.size))
  if a == b { return }

  (from, to) = (min(a, b), max(a, b))
  removed = distance(@town(from), @town(from + 1)) + distance(@town(to), @town(to + 1))
  added = distance(@town(from), @town(to)) + distance(@town(from + 1), @town(to + 1))
  if rng.float() < ((removed - added) / temperature).exp() { @towns[from + 1..to + 1].reverse() }
}
