// Decides whether to go by the detail that earlier rounds add to the latest one. They're noisier
// than it is, so they're only used if they show something that it can't, and that could be true.

import ./surveys { Survey }

// The detail only matters if it moves more than this much of a rate past one of its rungs. Less may
// be noise.
const least_correction = 0.25

// A gap whose rungs are within this share of each other is only a few hundred floats wide.
const narrowest_believable_width = 1e-13

// The gaps that are narrower than that may reject this much in all before the detail is distrusted.
const most_rate_in_too_narrow_gaps = 0.25

pub fn is_worth_using(detailed: Survey, latest: Survey) -> Bool {
  corrects(detailed, latest) and not is_too_narrow_to_believe(detailed)
}

// Whether going by the latest survey alone would put some rejections far from where the detailed
// one has them.
fn corrects(detailed: Survey, latest: Survey) -> Bool {
  for gap, (from, to) in latest.ladder.overlaps(detailed.ladder) {
    rate = latest.rates[gap]
    var below = 0.0
    for part in from..to {
      rung = detailed.ladder.temperatures[part]
      (less, more) = (below - least_correction, below + least_correction)
      if below > least_correction and rung < latest.temperature_in(gap, less / rate) { return true }
      if more < rate and rung > latest.temperature_in(gap, more / rate) { return true }
      below += detailed.rates[part]
    }
  }

  false
}

// Whether rejections have been traced to gaps that are too narrow to split much further. No ladder
// could close those, so they come from something like a stuck copy, and not from a band. A rung
// that went by them might never move far enough to show that they're gone.
fn is_too_narrow_to_believe(detailed: Survey) -> Bool {
  var total = 0.0
  for gap, rate in detailed.rates {
    if detailed.width(gap) < narrowest_believable_width { total += rate }
  }

  total > most_rate_in_too_narrow_gaps
}
