// The Metropolis rule, which decides swaps so that each rung goes on sampling its own temperature.

// A copy as the rule sees it.
pub data Contender { temperature: F64, energy: F64 }

// Returns the chance that two copies should swap, which is
// min(1, exp((cold.energy - hot.energy) * (1 / cold.temperature - 1 / hot.temperature))).
pub fn swap_chance(cold: Contender, hot: Contender) -> F64 {
  // A state that's at least as good always gets to move down.
  claim if hot.energy <= cold.energy { result == 1.0 }
  tested claim if is_valid_pair(cold, hot) { 0.0 <= result <= 1.0 }

  // Ties go here, so that two infinite energies are never subtracted.
  if hot.energy <= cold.energy { return 1.0 }

  // The formula is rearranged, since the inverse of a tiny temperature overflows, and the inverses
  // of two close ones can be equal. Either could lead to zero times infinity.
  rise = scaled_difference(hot.energy, cold.energy, cold.temperature)
  (-rise * (1.0 - cold.temperature / hot.temperature)).exp()
}

// Decides a swap by a uniform random number from 0 to 1.
pub fn is_accepted(chance: F64, draw: F64) -> Bool {
  claim if chance != 1.0 { result == (draw < chance) }
  claim if chance == 1.0 { result }
  claim if chance == 0.0 and draw >= 0.0 { not result }

  // Some generators can return exactly 1, which mustn't turn down a certain swap.
  draw < chance or chance == 1.0
}

// Returns (high - low) / scale, even if the difference alone is too large for a float.
fn scaled_difference(high: F64, low: F64, scale: F64) -> F64 {
  difference = high - low
  if difference.is_finite() or not high.is_finite() or not low.is_finite() {
    return difference / scale
  }

  high / scale - low / scale
}

spec fn is_valid_pair(cold: Contender, hot: Contender) -> Bool {
  0.0 < cold.temperature < hot.temperature and not cold.energy.is_nan() and not hot.energy.is_nan()
}
