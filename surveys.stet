// What was measured on a ladder, and where in each gap that alone puts the rejections.

import ./interpolation
import ./ladder { Ladder }

// A ladder, and what was measured on it.
pub data Survey {
  ladder: Ladder,
  // The share of swaps that each gap rejects.
  rates: List<F64>,
  // The scale of the energies that the top gap rejected, or zero if that's unknown. It only matters
  // if the hottest rung is infinite.
  top_scale: F64,
} where rates.size == ladder.size() - 1

// Returns the temperature that has this fraction of a gap's rejections below it, going by the rates
// of the gap and its neighbors.
pub fn Survey.temperature_in(self, gap: Int, fraction: F64) -> F64 {
  require 0 <= gap < @rates.size

  (cold, hot) = (@ladder.temperatures[gap], @ladder.temperatures[gap + 1])
  if not hot.is_finite() {
    return interpolation.between(cold, hot, fraction, @top_scale)
  }

  // Measure from the nearer rung, but not from an end of the ladder. Tuning draws the other rungs
  // to where swaps are rejected, while an end may be far from there.
  has_gap_below = gap > 0
  has_gap_above = gap + 1 < @rates.size
  position = if has_gap_below and (fraction < 0.5 or not has_gap_above) {
    fraction * @busy_part(gap, neighbor: gap - 1)
  } else if has_gap_above {
    1.0 - (1.0 - fraction) * @busy_part(gap, neighbor: gap + 1)
  } else {
    fraction
  }

  interpolation.between(cold, hot, position, @top_scale)
}

// Returns how much of a gap its rejections would fill, from 0 to 1, if they were as dense as its
// neighbor's. A wide gap may reject nothing over most of its width. If its rejections were spread
// over all of that, a little noise in the rates would throw a well-placed rung far into it.
fn Survey.busy_part(self, gap: Int, neighbor: Int) -> F64 {
  require 0 <= gap < @rates.size and 0 <= neighbor < @rates.size

  if @rates[neighbor] == 0.0 { return 1.0 }

  // A rate can't pass 1 however wide its gap is. This is about the rate while that's low, but has
  // no limit, so a gap that rejects everything counts as busy all the way across.
  rejections = -(-@rates[gap]).log1p()
  min(1.0, rejections / @rates[neighbor] * @width(neighbor) / @width(gap))
}

pub fn Survey.width(self, gap: Int) -> F64 {
  require 0 <= gap < @rates.size

  interpolation.width(@ladder.temperatures[gap], @ladder.temperatures[gap + 1], @top_scale)
}
