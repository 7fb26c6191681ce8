// Decides which earlier rounds are forgotten: those that the search has since contradicted, and
// those that there are too many of. Surveys are always listed oldest first.

import ./surveys { Survey }

// A gap contradicts another survey if it rejected this much more than that allows. Less may be
// noise, or come from adding up the rates of wide gaps.
const contradiction = 0.25

// Up to this many surveys are never thinned. Half as many lose a very narrow band now and then, and
// a respacing's time goes with the square of their number.
const enough_surveys = 32

// The latest surveys are kept however even they are, since their rungs are near those in use.
const recent_surveys = 16

// Returns the earlier surveys that are still worth going by. If the latest contradicts any, the
// search has changed since, so those before that one go too.
pub fn agreeing(latest: Survey, earlier: [Survey]) -> [Survey] {
  claim result.size <= earlier.size and identical(result, earlier[earlier.size - result.size..])

  stale = earlier.find_last_where(other => exceeds(other, latest) or exceeds(latest, other))
  if stale is some(at) { earlier[at + 1..] } else { earlier }
}

// Whether some gap rejected clearly more than all of the other survey's gaps that overlap it.
fn exceeds(survey: Survey, other: Survey) -> Bool {
  for gap, (from, to) in survey.ladder.overlaps(other.ladder) {
    if survey.rates[gap] > other.rates[from..to].sum() + contradiction { return true }
  }

  false
}

// Forgets one of these surveys if there are more than enough.
pub fn thinned(take surveys: List<Survey>) -> List<Survey> {
  claim if (old surveys).size <= 32 {
    identical(result, old surveys)
  } else {
    lacks_one(result, old surveys) and identical(result.last(), (old surveys).last())
  }

  if surveys.size > enough_surveys { surveys.remove(least_telling(surveys)) }
  surveys
}

// All but one of the surveys are kept, unchanged and in their order.
pub spec fn lacks_one(kept: [Survey], all: [Survey]) -> Bool {
  kept.size == all.size - 1 and any at in 0..all.size {
    identical(kept[..at], all[..at]) and identical(kept[at..], all[at + 1..])
  }
}

// Returns the position of the survey that would be missed least. That's seldom the oldest: it's the
// uneven ones from early on that pin a narrow band down, and without them its gap would open again.
fn least_telling(surveys: [Survey]) -> Int {
  require surveys.size > recent_surveys

  claim 0 <= result < surveys.size - 1

  // A survey is overruled entirely if the next has the same ladder, as it does once that's frozen.
  for at in 0..surveys.size - 1 {
    if surveys[at].ladder == surveys[at + 1].ladder { return at }
  }

  older = surveys[..surveys.size - recent_surveys]
  older.find_min_by(unevenness) else panic("there's an older survey")
}

// How much more the worst gap rejected than the best.
fn unevenness(survey: Survey) -> F64 {
  var lowest = survey.rates[0], highest = survey.rates[0]
  for rate in survey.rates { (lowest, highest) = (min(lowest, rate), max(highest, rate)) }
  highest - lowest
}
