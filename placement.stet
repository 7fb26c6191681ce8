// Which copy holds which rung.

pub type Placement {
  // The copy that holds each rung.
  pub readonly holders: List<Size>,
  // The rung that each copy holds.
  pub readonly rungs: List<Size>,
}
  // The two lists undo each other, so no rung is shared or empty, and no copy has two or none.
  claim @holders.size == @rungs.size
  claim every rung, copy_id in @holders { copy_id < @rungs.size and @rungs[copy_id] == rung }
  claim every copy_id, rung in @rungs { rung < @holders.size and @holders[rung] == copy_id }

// Two copies that traded places. `heated` went from rung `gap` up to rung `gap + 1`, and `cooled`
// came down.
pub data Swap { gap: Size, heated: Size, cooled: Size }

// Each copy starts on the rung with its own number.
pub fn Placement.new(size: Size) -> Placement {
  claim result.size() == size
  claim every copy_id, rung in result.rungs { rung == copy_id }

  in_order = List.filled_by(size, index => Size(index))
  Placement { holders: in_order, rungs: in_order }
}

pub fn Placement.size(self) -> Size { @holders.size }

// Swaps the copies on either side of each chosen gap, and returns those swaps, coldest first.
pub fn Placement.swap_across(edit self, is_chosen: [Bool]) -> List<Swap> {
  proved require is_chosen.size == @size() - 1
  proved require every gap in 1..is_chosen.size { not (is_chosen[gap - 1] and is_chosen[gap]) }

  claim @size() == (old self).size()
  claim are_the_moves(result, old self, self)
  claim every gap, chosen in is_chosen { chosen == result.any(swap => swap.gap == gap) }

  var swaps = List<Swap>()
  for gap, chosen in is_chosen {
    // The swaps so far are all below this gap, and none is next to it if it's chosen. So its two
    // copies haven't moved yet.
    invariant are_the_moves(swaps, old self, self)
    invariant every swap in swaps { swap.gap < gap and is_chosen[swap.gap] }

    if chosen { swaps.push(@swap(gap)) }
  }

  swaps
}

fn Placement.swap(edit self, gap: Size) -> Swap {
  proved require gap + 1 < @size()

  heated = @holders[gap]
  cooled = @holders[gap + 1]
  @holders.swap(gap, gap + 1)
  @rungs.swap(heated, cooled)
  Swap { gap, heated, cooled }
}

spec fn Swap.involves(self, copy_id: Int) -> Bool { @heated == copy_id or @cooled == copy_id }

// Whether `swaps` is the whole story of how one placement became the other.
pub spec fn are_the_moves(swaps: [Swap], before: Placement, after: Placement) -> Bool {
  before.size() == after.size()
    and (every swap in swaps { trades_neighbors(swap, before, after) })
    and no_copy_swaps_twice(swaps)
    and every copy_id in 0..before.size() {
      after.rungs[copy_id] == before.rungs[copy_id] or swaps.any(swap => swap.involves(copy_id))
    }
}

spec fn trades_neighbors(swap: Swap, before: Placement, after: Placement) -> Bool {
  swap.gap + 1 < min(before.size(), after.size())
    and before.holders[swap.gap] == swap.heated
    and before.holders[swap.gap + 1] == swap.cooled
    and after.holders[swap.gap] == swap.cooled
    and after.holders[swap.gap + 1] == swap.heated
}

spec fn no_copy_swaps_twice(swaps: [Swap]) -> Bool {
  every later, swap in swaps {
    every earlier in 0..later {
      not swaps[earlier].involves(swap.heated) and not swaps[earlier].involves(swap.cooled)
    }
  }
}
