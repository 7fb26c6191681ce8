// Which copy holds which rung.

pub type Placement {
  // The copy that holds each rung.
  pub readonly holders: List<Size>,
  // The rung that each copy holds.
  pub readonly rungs: List<Size>,
}
  // The two lists undo each other, so no rung is shared or empty, and no copy has two or none.
  claim @holders.size == @rungs.size
  claim every rung, copy_id in @holders { copy_id < @rungs.size and @rungs[copy_id] == rung }
  claim every copy_id, rung in @rungs { rung < @holders.size and @holders[rung] == copy_id }

// Two copies that traded places. `heated` went from rung `gap` up to rung `gap + 1`, and `cooled`
// came down.
pub data Swap { gap: Size, heated: Size, cooled: Size }

// Where a copy comes from, once the number of copies has changed. It takes the state of the copy
// that had the number `old_copy`, and it continues that copy unless it's new.
pub data Origin { old_copy: Size, is_new: Bool }

// Each copy starts on the rung with its own number.
pub fn Placement.new(size: Size) -> Placement {
  claim result.size() == size
  claim every copy_id, rung in result.rungs { rung == copy_id }

  in_order = List.filled_by(size, index => Size(index))
  Placement { holders: in_order, rungs: in_order }
}

// Puts each copy on the rung that's listed for it.
fn Placement.on(take rungs: List<Size>) -> Placement {
  proved require rungs.all_distinct(rung => rung) and every rung in rungs { rung < rungs.size }

  claim result.rungs == old rungs

  var holders = List.filled(rungs.size, Size(0))
  for copy_id, rung in rungs { holders[rung] = copy_id }

  proof pigeonhole_in_range(rungs, rung => rung, 0, rungs.size)
  Placement { holders, rungs }
}

pub fn Placement.size(self) -> Size { @holders.size }

// Swaps the copies on either side of each chosen gap, and returns those swaps, coldest first.
pub fn Placement.swap_across(edit self, is_chosen: [Bool]) -> List<Swap> {
  proved require is_chosen.size == @size() - 1
  proved require every gap in 1..is_chosen.size { not (is_chosen[gap - 1] and is_chosen[gap]) }

  claim @size() == (old self).size()
  claim are_the_moves(result, old self, self)
  claim every gap, chosen in is_chosen { chosen == result.any(swap => swap.gap == gap) }

  var swaps = List<Swap>()
  for gap, chosen in is_chosen {
    // The swaps so far are all below this gap, and none is next to it if it's chosen. So its two
    // copies haven't moved yet.
    invariant are_the_moves(swaps, old self, self)
    invariant every swap in swaps { swap.gap < gap and is_chosen[swap.gap] }

    if chosen { swaps.push(@swap(gap)) }
  }

  swaps
}

fn Placement.swap(edit self, gap: Size) -> Swap {
  proved require gap + 1 < @size()

  heated = @holders[gap]
  cooled = @holders[gap + 1]
  @holders.swap(gap, gap + 1)
  @rungs.swap(heated, cooled)
  Swap { gap, heated, cooled }
}

// Spreads the copies over `size` rungs, and fills those in between with new copies. Returns where
// each copy comes from.
pub fn Placement.grow(edit self, size: Size) -> List<Origin> {
  proved require 2 <= @size() <= size

  claim @size() == size and has_grown(result, old self, self)
  claim is_handover(result, old self, self)

  places = spread(@size(), over: size)
  var rungs = @rungs.map(rung => places[rung])
  var origins = List.filled_by(@size(), old_copy => Origin { old_copy, is_new: false })
  for gap in 0..@size() - 1 {
    invariant rungs.size == @size() + places[gap] - gap
    invariant @is_filled_below(places[gap], places, rungs, origins)

    for rung in places[gap] + 1..places[gap + 1] {
      invariant @is_filled_below(rung, places, rungs, origins)

      // States warm up faster than they cool, so a new copy starts from the one below it.
      origins.push(Origin { old_copy: @holders[gap], is_new: true })
      rungs.push(rung)
    }
  }

  self = Placement.on(rungs)
  origins
}

// The old copies are on their new places, and the new ones so far are in order below this rung,
// each in the gap above the copy that it comes from.
spec fn Placement.is_filled_below(
  self,
  limit: Int,
  places: [Size],
  rungs: [Size],
  origins: [Origin],
) -> Bool {
  places.size == @size()
    and @size() <= rungs.size == origins.size
    and (every id in 0..@size() {
      rungs[id] == places[@rungs[id]] and origins[id].old_copy == id and not origins[id].is_new
    })
    and (every id in @size()..rungs.size {
      parent = origins[id].old_copy
      origins[id].is_new
        and parent < @size()
        and @rungs[parent] + 1 < @size()
        and places[@rungs[parent]] < rungs[id] < places[@rungs[parent] + 1]
        and rungs[id] < limit
    })
    and every later in @size()..rungs.size {
      every earlier in @size()..later { rungs[earlier] < rungs[later] }
    }
}

// Keeps the copies on `size` evenly spread rungs, and retires the others. Returns where each copy
// comes from, since those that stay are renumbered in the order of their old numbers.
pub fn Placement.shrink(edit self, size: Size) -> List<Origin> {
  proved require 2 <= size <= @size()

  claim @size() == size and has_shrunk(result, old self, self)
  claim is_handover(result, old self, self)

  staying = spread(size, over: @size()).map(rung => @holders[rung])
  var rungs = List.filled_by(size, rung => Size(rung))
  rungs.sort_by_int(rung => staying[rung])
  origins = rungs.map(rung => Origin { old_copy: staying[rung], is_new: false })
  self = Placement.on(rungs)
  origins
}

// For each rung of a short ladder, returns the rung of a long one that's most nearly as far up. Of
// two that are equally near, it's the colder.
fn spread(rungs: Size, over: Size) -> List<Size> {
  proved require 2 <= rungs <= over

  claim result.size == rungs and result[0] == 0 and result[rungs - 1] == over - 1
  claim every rung, place in result { place < over and is_nearest(place, rung, rungs, over) }
  claim every hot in 0..rungs {
    every cold in 0..hot { result[cold] < result[hot] }
  }

  (short_gaps, long_gaps) = (i128(rungs - 1), i128(over - 1))
  List.filled_by(rungs, rung => Size((i128(rung) * long_gaps + (short_gaps - 1) / 2) / short_gaps))
}

spec fn Swap.involves(self, copy_id: Int) -> Bool { @heated == copy_id or @cooled == copy_id }

// Whether `swaps` is the whole story of how one placement became the other.
pub spec fn are_the_moves(swaps: [Swap], before: Placement, after: Placement) -> Bool {
  before.size() == after.size()
    and (every swap in swaps { trades_neighbors(swap, before, after) })
    and no_copy_swaps_twice(swaps)
    and every copy_id in 0..before.size() {
      after.rungs[copy_id] == before.rungs[copy_id] or swaps.any(swap => swap.involves(copy_id))
    }
}

spec fn trades_neighbors(swap: Swap, before: Placement, after: Placement) -> Bool {
  swap.gap + 1 < min(before.size(), after.size())
    and before.holders[swap.gap] == swap.heated
    and before.holders[swap.gap + 1] == swap.cooled
    and after.holders[swap.gap] == swap.cooled
    and after.holders[swap.gap + 1] == swap.heated
}

spec fn no_copy_swaps_twice(swaps: [Swap]) -> Bool {
  every later, swap in swaps {
    every earlier in 0..later {
      not swaps[earlier].involves(swap.heated) and not swaps[earlier].involves(swap.cooled)
    }
  }
}

// What has to hold however the number of copies changes. No copy is continued twice, those that
// continue keep their order, and the two on the ends stay there.
pub spec fn is_handover(origins: [Origin], before: Placement, after: Placement) -> Bool {
  origins.size == after.size()
    and before.size() >= 2
    and after.size() >= 2
    and (every origin in origins { origin.old_copy < before.size() })
    and continues_none_twice(origins)
    and origins[after.holders[0]].continues(before.holders[0])
    and origins[after.holders[after.size() - 1]].continues(before.holders[before.size() - 1])
    and every a, first in origins {
      every b, second in origins {
        if not first.is_new and not second.is_new and after.rungs[a] < after.rungs[b] {
          before.rungs[first.old_copy] < before.rungs[second.old_copy]
        }
      }
    }
}

pub spec fn continues_none_twice(origins: [Origin]) -> Bool {
  every later, origin in origins {
    every earlier in 0..later {
      origin.is_new or not origins[earlier].continues(origin.old_copy)
    }
  }
}

pub spec fn Origin.continues(self, copy_id: Int) -> Bool { @old_copy == copy_id and not @is_new }

// Each old copy keeps its number, and moves to the nearest rung. The new ones are numbered coldest
// first, and each comes from the nearest old copy below it.
pub spec fn has_grown(origins: [Origin], before: Placement, after: Placement) -> Bool {
  (m, n) = (before.size(), after.size())
  m <= n == origins.size
    and (every id in 0..m {
      origins[id].continues(id) and is_nearest(after.rungs[id], before.rungs[id], m, n)
    })
    and (every id in m..n {
      parent = origins[id].old_copy
      origins[id].is_new
        and parent < m
        and after.rungs[parent] < after.rungs[id]
        and every other in 0..m {
          not (after.rungs[parent] < after.rungs[other] < after.rungs[id])
        }
    })
    and every later in m..n {
      every earlier in m..later { after.rungs[earlier] < after.rungs[later] }
    }
}

// Each rung goes to the copy on the nearest old one, and those are in the order of their old
// numbers.
pub spec fn has_shrunk(origins: [Origin], before: Placement, after: Placement) -> Bool {
  (m, n) = (before.size(), after.size())
  m >= n == origins.size
    and (every id, origin in origins {
      not origin.is_new
        and origin.old_copy < m
        and is_nearest(before.rungs[origin.old_copy], after.rungs[id], n, m)
    })
    and every later in 0..n {
      every earlier in 0..later { origins[earlier].old_copy < origins[later].old_copy }
    }
}

// Whether `place` is under half a rung above `rung * (long - 1) / (short - 1)`, or at most half a
// rung below it.
spec fn is_nearest(place: Int, rung: Int, short: Int, long: Int) -> Bool {
  -(short - 1) <= 2 * (place * (short - 1) - rung * (long - 1)) < short - 1
}
