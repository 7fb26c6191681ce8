// Puts together what several rounds measured. One round says how much each gap rejects, but not
// where in the gap, so by itself it would lose a narrow band of rejections as soon as the rungs
// moved off it. Earlier rounds had their rungs elsewhere, and between them they pin the band down.

import ./advice
import ./interpolation
import ./surveys { Survey }

// Every gap counts as rejecting this much more than it did, so that no temperature is ruled out for
// good. If a band has moved there, that share grows with each round that misses it.
const doubt = 0.003

// Fitting one survey undoes some of the fit to the one before, so the two take this many turns.
// With many more, a survey that's out of date would pack its rejections into the slivers that are
// left.
const turns = 3

// Fitting starts from the parts' widths, but none counts as wider than this. A very wide part is
// mostly empty, and those few turns couldn't move its share to a narrow one beside it.
const widest_start = 4.0

// Splits each of the latest survey's gaps at the earlier ones' rungs, and shares its rate out among
// the parts. The earlier surveys only decide those shares, and never how much a gap rejects in all.
pub fn in_detail(latest: Survey, earlier: [Survey]) -> Survey {
  ladder = latest.ladder.with_rungs(earlier.flat_map(survey => survey.ladder.temperatures))
  rungs = ladder.temperatures
  widths = List.filled_by(rungs.size - 1, gap => {
    min(interpolation.width(rungs[gap], rungs[gap + 1], latest.top_scale), widest_start)
  })

  var detailed = Survey { ladder, rates: widths, top_scale: latest.top_scale }

  // Going from the oldest to the newest lets each survey overrule those before it.
  for at, survey in earlier {
    next = earlier.get(at + 1) else latest
    for _ in 0..turns {
      fit(edit detailed, survey, likely_total)
      fit(edit detailed, next, likely_total)
    }
  }

  fit(edit detailed, latest, (rate, _) => rate)
  detailed
}

// Scales the rates inside each gap of a coarser survey, so that they add up to `new_total` of that
// gap's rate and their old total.
fn fit(edit detailed: Survey, coarse: Survey, new_total: fn(F64, F64) -> F64) {
  for gap, (from, to) in coarse.ladder.overlaps(detailed.ladder) {
    total = detailed.rates[from..to].sum()
    factor = new_total(coarse.rates[gap], total) / total
    for part in from..to { detailed.rates[part] *= factor }
  }
}

// A rate can't pass 1 however wide its gap is, so a high one is only a lower bound.
fn likely_total(rate: F64, old_total: F64) -> F64 {
  if rate > advice.saturated_rejection_rate { max(rate, old_total) } else { rate + doubt }
}
