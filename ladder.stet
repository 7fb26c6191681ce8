// The temperatures that the copies run at. Rung 0 is the coldest, and gap g lies between rungs g
// and g + 1.

import ./room

pub type Ladder { pub readonly temperatures: List<F64> }
  claim is_ladder(@temperatures)

// Why a ladder couldn't be made.
pub type LadderError = too_few_rungs | not_positive(rung: Int) | not_rising(rung: Int) | too_crowded

pub LadderError is Shown {
  fn text(self) -> Text {
    match self {
      :too_few_rungs => "a ladder needs at least two rungs"
      :not_positive(rung) => "the temperature of rung {rung} isn't a positive number"
      :not_rising(rung) => "rung {rung} isn't hotter than the rung below it"
      :too_crowded => "the rungs would be too close for floating-point numbers to tell apart"
    }
  }
}

// There are two ends, and each rung is above zero and strictly hotter than all those below it.
pub spec fn is_ladder(temperatures: [F64]) -> Bool {
  temperatures.size >= 2
    and (every temperature in temperatures { temperature > 0.0 })
    and every hot in 0..temperatures.size {
      every cold in 0..hot { temperatures[cold] < temperatures[hot] }
    }
}

pub fn Ladder.of(take temperatures: List<F64>) -> Ladder fails LadderError {
  claim succeeds == is_ladder(old temperatures)
  claim if succeeds { identical(result.temperatures, old temperatures) }

  if temperatures.size < 2 { fail :too_few_rungs }
  for rung, temperature in temperatures {
    if temperature.is_nan() or temperature <= 0.0 { fail :not_positive(rung) }
    if rung > 0 and temperature <= temperatures[rung - 1] { fail :not_rising(rung) }
  }

  Ladder { temperatures }
}

// For a caller that has proved what `of` would check.
pub fn Ladder.of_ordered(take temperatures: List<F64>) -> Ladder {
  proved require is_ladder(temperatures)

  Ladder { temperatures }
}

// Makes a ladder with the same ratio between each rung and the next.
pub fn Ladder.geometric(coldest: F64, hottest: F64, size: Int) -> Ladder fails LadderError {
  claim if succeeds {
    result.size() == size and result.coldest() == coldest and result.hottest() == hottest
  }

  if size < 2 { fail :too_few_rungs }
  if coldest.is_nan() or coldest <= 0.0 { fail :not_positive(0) }
  if hottest.is_nan() or hottest <= 0.0 { fail :not_positive(size - 1) }
  if hottest <= coldest { fail :not_rising(size - 1) }

  var temperatures: List<F64> = [coldest]
  for rung in 1..size - 1 {
    fraction = F64(rung) / F64(size - 1)
    temperatures.push(
      if hottest.is_finite() {
        interpolate(coldest, hottest, fraction)
      } else {
        interpolate_to_infinity(coldest, scale: 0.0, fraction)
      }
    )

    // Giving up early lets an absurd size be refused before it has used up the memory.
    if temperatures[rung] <= temperatures[rung - 1] { fail :too_crowded }
  }

  temperatures.push(hottest)
  Ladder.of(temperatures) catch _ { fail :too_crowded }
}

pub fn Ladder.size(self) -> Size { @temperatures.size }

pub fn Ladder.coldest(self) -> F64 { @temperatures[0] }

pub fn Ladder.hottest(self) -> F64 { @temperatures[@temperatures.size - 1] }

// For each of this ladder's gaps, returns the gaps of another that overlap it, as `from..to`.
pub fn Ladder.overlaps(self, other: Ladder) -> List<(Int, Int)> {
  claim result.size == @size() - 1
  claim every span in result { 0 <= span.0 <= span.1 < other.size() }

  gaps = other.size() - 1
  var spans = List<(Int, Int)>(), from = 0, to = 0
  for gap in 0..@size() - 1 {
    while to < gaps and other.temperatures[to] < @temperatures[gap + 1] { to += 1 }
    while from < to and other.temperatures[from + 1] <= @temperatures[gap] { from += 1 }
    spans.push((from, to))
  }

  spans
}

// Returns this ladder with a rung at each of these temperatures too, if it's between the ends.
pub fn Ladder.with_rungs(self, extra: [F64]) -> Ladder {
  claim result.coldest() == @coldest() and result.hottest() == @hottest()

  var inner = (@temperatures + extra).filter(each => @coldest() < each < @hottest())
  inner.sort_with((a, b) => a < b)
  inner.dedup()
  Ladder.of([@coldest()] + inner + [@hottest()]) catch _ { panic("the rungs have been sorted") }
}

// Returns a ladder of `size` rungs between the same two ends, on which every gap should reject as
// many swaps as every other. `rejection_rates` has the rate that each of this ladder's gaps had.
// `top_scale` is the scale of the energies that the top gap rejected, or zero if that's unknown. It
// only matters if the hottest rung is infinite.
//
// The rates of narrow gaps add up like distances, so this lays them end to end, cuts that line into
// equal parts, and looks up the temperature at each cut.
pub fn Ladder.respaced(self, rejection_rates: [F64], size: Size, top_scale: F64 = 0.0) -> Ladder {
  require rejection_rates.size == @size() - 1
  proved require size >= 2 and room.has_room_for(self, size)

  claim result.size() == size and result.coldest() == @coldest() and result.hottest() == @hottest()

  distances = rung_distances(rejection_rates)
  total = distances[distances.size - 1]
  room.fit(self, size, rung => {
    distance = total * F64(rung) / F64(size - 1)

    // This never finds a gap of no width, since that has no distance inside it.
    gap = distances[1..distances.size - 1].partition_point(start => start <= distance)
    fraction = (distance - distances[gap]) / (distances[gap + 1] - distances[gap])
    @temperature_in(gap, fraction, rejection_rates, top_scale)
  })
}

// Returns how far each rung is from the coldest, which is the sum of the rejection rates below it.
// If nothing was rejected, all gaps count as equally wide, so that the ladder keeps its shape.
fn rung_distances(rejection_rates: [F64]) -> List<F64> {
  claim result.size == rejection_rates.size + 1

  any_rejected = rejection_rates.any(rate => rate > 0.0)
  var distances: List<F64> = [0.0], total = 0.0
  for rate in rejection_rates {
    total += if any_rejected { rate } else { 1.0 }
    distances.push(total)
  }

  distances
}

// Returns the temperature that has this fraction of a gap's rejections below it, going by the rates
// of the gap and its neighbors.
pub fn Ladder.temperature_in(self, gap: Int, fraction: F64, rates: [F64], top_scale: F64) -> F64 {
  require rates.size == @size() - 1 and 0 <= gap < rates.size

  (cold, hot) = (@temperatures[gap], @temperatures[gap + 1])
  if not hot.is_finite() { return interpolate_to_infinity(cold, top_scale, fraction) }

  // Measure from the nearer rung, but not from an end of the ladder. Tuning draws the other rungs
  // to where swaps are rejected, while an end may be far from there.
  has_gap_below = gap > 0
  has_gap_above = gap + 1 < rates.size
  position = if has_gap_below and (fraction < 0.5 or not has_gap_above) {
    fraction * @busy_part(gap, neighbor: gap - 1, rates, top_scale)
  } else if has_gap_above {
    1.0 - (1.0 - fraction) * @busy_part(gap, neighbor: gap + 1, rates, top_scale)
  } else {
    fraction
  }

  interpolate(cold, hot, position)
}

// Returns how much of a gap its rejections would fill, from 0 to 1, if they were as dense as its
// neighbor's. A wide gap may reject nothing over most of its width. If its rejections were spread
// over all of that, a little noise in the rates would throw a well-placed rung far into it.
fn Ladder.busy_part(self, gap: Int, neighbor: Int, rates: [F64], top_scale: F64) -> F64 {
  require rates.size == @size() - 1 and 0 <= gap < rates.size and 0 <= neighbor < rates.size

  if rates[neighbor] == 0.0 { return 1.0 }

  // A rate can't pass 1 however wide its gap is. This is about the rate while that's low, but has
  // no limit, so a gap that rejects everything counts as busy all the way across.
  rejections = -(-rates[gap]).log1p()
  min(1.0, rejections / rates[neighbor] * @width(neighbor, top_scale) / @width(gap, top_scale))
}

// A gap's width, in the units that it's interpolated in.
pub fn Ladder.width(self, gap: Int, top_scale: F64) -> F64 {
  require 0 <= gap < @size() - 1

  (cold, hot) = (@temperatures[gap], @temperatures[gap + 1])
  if hot.is_finite() { log_ratio(cold, hot) } else { log_ratio(cold, max(cold, top_scale)) + 1.0 }
}

fn log_ratio(cold: F64, hot: F64) -> F64 {
  // The ratio of distant temperatures can overflow, and close ones can have equal logarithms.
  ratio = hot / cold
  if ratio.is_finite() { ratio.ln() } else { hot.ln() - cold.ln() }
}

// Rejections depend mostly on the ratio of two temperatures, so this interpolates in the logarithm.
fn interpolate(cold: F64, hot: F64, fraction: F64) -> F64 {
  // `hot / cold` could overflow. Unlike `fraction`, `1.0 - rest` adds up with `rest` to exactly 1.
  rest = 1.0 - fraction
  cold.pow(rest) * hot.pow(1.0 - rest)
}

// There's no ratio to an infinite temperature. But ratios only matter up to the scale of the
// energies, so this interpolates in the logarithm as far as that, and in the inverse from there on.
// The second part counts as one unit of the logarithm, which makes the two meet without a kink.
fn interpolate_to_infinity(cold: F64, scale: F64, fraction: F64) -> F64 {
  rest = 1.0 - fraction
  log_width = log_ratio(cold, max(cold, scale))
  width = log_width + 1.0
  if fraction * width < log_width {
    return interpolate(cold, scale, fraction * width / log_width)
  }

  max(cold, scale) / (rest * width)
}
