// Finds where the search has stalled for the cold. There each copy sits in a local minimum of its
// own, so the gaps between them reject nearly everything, and more rungs wouldn't open them. Their
// rates look just like a narrow band's, but around a band the copies still move uphill.

import ./advice

// A rung has settled if it had a climb in fewer than one step of this many. With many fewer, a
// search that takes one small move between reports would count as stalled where it isn't.
const steps_per_climb = 100

// In a shorter round, a lively rung may have no climb by chance.
const enough_steps = 32

// One state's energy can differ by this share of itself, if it's added up in another order.
const rounding = 1e-12

// A climb is an energy that's above both its copy's and its rung's at the step before. A swap alone
// never makes one, whether the energies go with the copies or with the temperatures.
pub type Climbs { by_copy: List<F64>, by_rung: List<F64>, counts: List<Size> }
  where by_copy.size == counts.size and by_rung.size == counts.size

pub fn Climbs.new(rungs: Size) -> Climbs {
  Climbs {
    by_copy: List.filled(rungs, F64.infinity()),
    by_rung: List.filled(rungs, F64.infinity()),
    counts: List.filled(rungs, 0),
  }
}

pub fn Climbs.rungs(self) -> Size { @counts.size }

// Adds one step. `energies` has each copy's, and `holders` has the copy on each rung.
pub fn Climbs.record(edit self, energies: [F64], holders: [Size]) {
  require energies.size == @rungs() and holders.size == @rungs()
  proved require every copy_id in holders { copy_id < @rungs() }

  claim @rungs() == (old self).rungs()

  for rung, copy_id in holders {
    energy = energies[copy_id]
    before = max(@by_copy[copy_id], @by_rung[rung])
    if energy - before > rounding * energy.abs() { @counts[rung] += 1 }
    @by_copy[copy_id] = energy
    @by_rung[rung] = energy
  }
}

// Returns how many of the coldest gaps should count as rejecting nothing, after a round with these
// rates. A gap is stalled if it's too wide to measure and its hotter rung has settled. The hottest
// such gap still counts, so if it can be closed after all, it will be, and then the next.
pub fn Climbs.gaps_to_ignore(self, rates: [F64], steps: Size) -> Size {
  require rates.size == @rungs() - 1

  // A gap on its own is never given up on, and nor is the hottest that rejects over 75%.
  claim result == 0
    or (result < rates.size and rates[result] > 0.75 and rates[..result].any(rate => rate > 0.75))

  if steps < enough_steps { return 0 }

  // If no rung above them is lively, it isn't the cold that keeps the copies still.
  has_settled = @counts.map(count => count < steps.ceil_div(steps_per_climb))
  lively = has_settled.find_last_where(is_settled => not is_settled) else return 0
  is_stalled = List.filled_by(lively, gap => {
    rates[gap] > advice.saturated_rejection_rate and has_settled[gap + 1]
  })

  hottest = is_stalled.find_last_where(each => each) else return 0
  if is_stalled[..hottest].has(true) { hottest } else { 0 }
}
