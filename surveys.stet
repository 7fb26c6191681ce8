// Puts together what several rounds measured. One round says how much each gap rejects, but not
// where in the gap, so by itself it would lose a narrow band of rejections as soon as the rungs
// moved off it. Earlier rounds had their rungs elsewhere, and between them they pin the band down.

import ./advice
import ./interpolation
import ./ladder { Ladder }

// Two accounts of the same rejections disagree if they're further apart than this. Less may be
// noise, or come from adding up the rates of wide gaps.
const tolerance = 0.25

// Every gap counts as rejecting this much more than it did, so that no temperature is ruled out for
// good. If a band has moved there, that share grows with each round that misses it.
const doubt = 0.003

// A gap whose rungs are within this share of each other is only a few hundred floats wide.
const wall_width = 1e-13

// Fitting one survey undoes some of the fit to the one before, so the two take this many turns.
// With many more, a survey that's out of date would pack its rejections into the slivers that are
// left.
const turns = 3

// Fitting starts from the parts' widths, but none counts as wider than this. A very wide part is
// mostly empty, and those few turns couldn't move its share to a narrow one beside it.
const widest_start = 4.0

// Up to this many surveys are never thinned. Half as many lose a very narrow band now and then, and
// a respacing's time goes with the square of their number.
const enough_surveys = 32

// The latest surveys are kept however even they are, since their rungs are near those in use.
const recent_surveys = 16

// A ladder, and what was measured on it.
pub data Survey {
  ladder: Ladder,
  // The share of swaps that each gap rejects.
  rates: List<F64>,
  // The scale of the energies that the top gap rejected, or zero if that's unknown. It only matters
  // if the hottest rung is infinite.
  top_scale: F64,
} where rates.size == ladder.size() - 1

// Returns the temperature that has this fraction of a gap's rejections below it, going by the rates
// of the gap and its neighbors.
pub fn Survey.temperature_in(self, gap: Int, fraction: F64) -> F64 {
  require 0 <= gap < @rates.size

  (cold, hot) = (@ladder.temperatures[gap], @ladder.temperatures[gap + 1])
  if not hot.is_finite() {
    return interpolation.between(cold, hot, fraction, @top_scale)
  }

  // Measure from the nearer rung, but not from an end of the ladder. Tuning draws the other rungs
  // to where swaps are rejected, while an end may be far from there.
  has_gap_below = gap > 0
  has_gap_above = gap + 1 < @rates.size
  position = if has_gap_below and (fraction < 0.5 or not has_gap_above) {
    fraction * @busy_part(gap, neighbor: gap - 1)
  } else if has_gap_above {
    1.0 - (1.0 - fraction) * @busy_part(gap, neighbor: gap + 1)
  } else {
    fraction
  }

  interpolation.between(cold, hot, position, @top_scale)
}

// Returns how much of a gap its rejections would fill, from 0 to 1, if they were as dense as its
// neighbor's. A wide gap may reject nothing over most of its width. If its rejections were spread
// over all of that, a little noise in the rates would throw a well-placed rung far into it.
fn Survey.busy_part(self, gap: Int, neighbor: Int) -> F64 {
  require 0 <= gap < @rates.size and 0 <= neighbor < @rates.size

  if @rates[neighbor] == 0.0 { return 1.0 }

  // A rate can't pass 1 however wide its gap is. This is about the rate while that's low, but has
  // no limit, so a gap that rejects everything counts as busy all the way across.
  rejections = -(-@rates[gap]).log1p()
  min(1.0, rejections / @rates[neighbor] * @width(neighbor) / @width(gap))
}

pub fn Survey.width(self, gap: Int) -> F64 {
  require 0 <= gap < @rates.size

  interpolation.width(@ladder.temperatures[gap], @ladder.temperatures[gap + 1], @top_scale)
}

// Returns the earlier surveys that are still worth going by. If this one contradicts any, the
// search has changed since, so those before that one go too. They're listed oldest first.
pub fn Survey.agreeing(self, earlier: [Survey]) -> [Survey] {
  claim result.size <= earlier.size and identical(result, earlier[earlier.size - result.size..])

  stale = earlier.find_last_where(other => other.exceeds(self) or @exceeds(other))
  if stale is some(at) { earlier[at + 1..] } else { earlier }
}

// Forgets one of these surveys if there are more than enough. They're listed oldest first.
pub fn thinned(take surveys: List<Survey>) -> List<Survey> {
  claim if (old surveys).size <= 32 {
    identical(result, old surveys)
  } else {
    lacks_one(result, old surveys) and identical(result.last(), (old surveys).last())
  }

  if surveys.size > enough_surveys { surveys.remove(least_telling(surveys)) }
  surveys
}

// All but one of the surveys are kept, unchanged and in their order.
pub spec fn lacks_one(kept: [Survey], all: [Survey]) -> Bool {
  kept.size == all.size - 1 and any at in 0..all.size {
    identical(kept[..at], all[..at]) and identical(kept[at..], all[at + 1..])
  }
}

// Returns the position of the survey that would be missed least. That's seldom the oldest: it's the
// uneven ones from early on that pin a narrow band down, and without them its gap would open again.
fn least_telling(surveys: [Survey]) -> Int {
  require surveys.size > recent_surveys

  claim 0 <= result < surveys.size - 1

  // A survey is overruled entirely if the next has the same ladder, as it does once that's frozen.
  for at in 0..surveys.size - 1 {
    if surveys[at].ladder == surveys[at + 1].ladder { return at }
  }

  older = surveys[..surveys.size - recent_surveys]
  older.find_min_by(survey => survey.unevenness()) else panic("there's an older survey")
}

// How much more the worst gap rejected than the best.
fn Survey.unevenness(self) -> F64 {
  var lowest = @rates[0], highest = @rates[0]
  for rate in @rates { (lowest, highest) = (min(lowest, rate), max(highest, rate)) }
  highest - lowest
}

// Whether some gap rejected more than all of the other survey's gaps that overlap it.
fn Survey.exceeds(self, other: Survey) -> Bool {
  for gap, (from, to) in @ladder.overlaps(other.ladder) {
    if @rates[gap] > other.rates[from..to].sum() + tolerance { return true }
  }

  false
}

// Splits each gap at the earlier surveys' rungs, and shares its rate out among the parts. The
// earlier surveys only decide those shares, and never how much a gap rejects in all.
pub fn Survey.detailed_by(self, earlier: [Survey]) -> Survey {
  ladder = @ladder.with_rungs(earlier.flat_map(survey => survey.ladder.temperatures))
  rungs = ladder.temperatures
  widths = List.filled_by(rungs.size - 1, gap => {
    min(interpolation.width(rungs[gap], rungs[gap + 1], @top_scale), widest_start)
  })

  var detailed = Survey { ladder, rates: widths, top_scale: @top_scale }

  // Going from the oldest to the newest lets each survey overrule those before it.
  for at, survey in earlier {
    next = earlier.get(at + 1) else self
    for _ in 0..turns {
      detailed.fit(survey, likely_total)
      detailed.fit(next, likely_total)
    }
  }

  detailed.fit(self, (rate, _) => rate)
  detailed
}

// Scales the rates inside each gap of a coarser survey, so that they add up to `new_total` of that
// gap's rate and their old total.
fn Survey.fit(edit self, coarse: Survey, new_total: fn(F64, F64) -> F64) {
  for gap, (from, to) in coarse.ladder.overlaps(@ladder) {
    total = @rates[from..to].sum()
    factor = new_total(coarse.rates[gap], total) / total
    for part in from..to { @rates[part] *= factor }
  }
}

// A rate can't pass 1 however wide its gap is, so a high one is only a lower bound.
fn likely_total(rate: F64, old_total: F64) -> F64 {
  if rate > advice.saturated_rejection_rate { max(rate, old_total) } else { rate + doubt }
}

// Whether going by this survey alone would put some rejections far from where a more detailed one
// has them.
pub fn Survey.misplaces(self, detailed: Survey) -> Bool {
  for gap, (from, to) in @ladder.overlaps(detailed.ladder) {
    rate = @rates[gap]
    var below = 0.0
    for part in from..to {
      rung = detailed.ladder.temperatures[part]
      if below > tolerance and rung < @temperature_in(gap, (below - tolerance) / rate) {
        return true
      }

      if below + tolerance < rate and rung > @temperature_in(gap, (below + tolerance) / rate) {
        return true
      }

      below += detailed.rates[part]
    }
  }

  false
}

// Whether rejections have been traced to gaps that are too narrow to split much further. No ladder
// could close those, so they come from something like a stuck copy, and not from a band. A rung
// that went by them might never move far enough to show that they're gone.
pub fn Survey.has_wall(self) -> Bool {
  var walled = 0.0
  for gap, rate in @rates {
    if @width(gap) < wall_width { walled += rate }
  }

  walled > tolerance
}
