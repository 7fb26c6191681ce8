// The temperatures that the copies run at. Rung 0 is the coldest, and gap g lies between rungs g
// and g + 1.

import ./interpolation

pub type Ladder { pub readonly temperatures: List<F64> }
  claim is_ladder(@temperatures)

// Why a ladder couldn't be made.
pub type LadderError = too_few_rungs | not_positive(rung: Int) | not_rising(rung: Int) | too_crowded

pub LadderError is Shown {
  fn text(self) -> Text {
    match self {
      :too_few_rungs => "a ladder needs at least two rungs"
      :not_positive(rung) => "the temperature of rung {rung} isn't a positive number"
      :not_rising(rung) => "rung {rung} isn't hotter than the rung below it"
      :too_crowded => "the rungs would be too close for floating-point numbers to tell apart"
    }
  }
}

// There are two ends, and each rung is above zero and strictly hotter than all those below it.
pub spec fn is_ladder(temperatures: [F64]) -> Bool {
  temperatures.size >= 2
    and (every temperature in temperatures { temperature > 0.0 })
    and every hot in 0..temperatures.size {
      every cold in 0..hot { temperatures[cold] < temperatures[hot] }
    }
}

pub fn Ladder.of(take temperatures: List<F64>) -> Ladder fails LadderError {
  claim succeeds == is_ladder(old temperatures)
  claim if succeeds { identical(result.temperatures, old temperatures) }

  if temperatures.size < 2 { fail :too_few_rungs }
  for rung, temperature in temperatures {
    if temperature.is_nan() or temperature <= 0.0 { fail :not_positive(rung) }
    if rung > 0 and temperature <= temperatures[rung - 1] { fail :not_rising(rung) }
  }

  Ladder { temperatures }
}

// For a caller that has proved what `of` would check.
pub fn Ladder.of_ordered(take temperatures: List<F64>) -> Ladder {
  proved require is_ladder(temperatures)

  Ladder { temperatures }
}

// Makes a ladder with the same ratio between each rung and the next.
pub fn Ladder.geometric(coldest: F64, hottest: F64, size: Int) -> Ladder fails LadderError {
  claim if succeeds {
    result.size() == size and result.coldest() == coldest and result.hottest() == hottest
  }

  if size < 2 { fail :too_few_rungs }
  if coldest.is_nan() or coldest <= 0.0 { fail :not_positive(0) }
  if hottest.is_nan() or hottest <= 0.0 { fail :not_positive(size - 1) }
  if hottest <= coldest { fail :not_rising(size - 1) }

  var temperatures: List<F64> = [coldest]
  for rung in 1..size - 1 {
    fraction = F64(rung) / F64(size - 1)
    temperatures.push(interpolation.between(coldest, hottest, fraction, scale: 0.0))

    // Giving up early lets an absurd size be refused before it has used up the memory.
    if temperatures[rung] <= temperatures[rung - 1] { fail :too_crowded }
  }

  temperatures.push(hottest)
  Ladder.of(temperatures) catch _ { fail :too_crowded }
}

pub fn Ladder.size(self) -> Size { @temperatures.size }

pub fn Ladder.coldest(self) -> F64 { @temperatures[0] }

pub fn Ladder.hottest(self) -> F64 { @temperatures[@temperatures.size - 1] }

// For each of this ladder's gaps, returns the gaps of another that overlap it, as `from..to`.
pub fn Ladder.overlaps(self, other: Ladder) -> List<(Int, Int)> {
  claim result.size == @size() - 1
  claim every span in result { 0 <= span.0 <= span.1 < other.size() }

  gaps = other.size() - 1
  var spans = List<(Int, Int)>(), from = 0, to = 0
  for gap in 0..@size() - 1 {
    while to < gaps and other.temperatures[to] < @temperatures[gap + 1] { to += 1 }
    while from < to and other.temperatures[from + 1] <= @temperatures[gap] { from += 1 }
    spans.push((from, to))
  }

  spans
}

// Returns this ladder with a rung at each of these temperatures too, if it's between the ends.
pub fn Ladder.with_rungs(self, extra: [F64]) -> Ladder {
  claim result.coldest() == @coldest() and result.hottest() == @hottest()

  var inner = (@temperatures + extra).filter(each => @coldest() < each < @hottest())
  inner.sort_with((a, b) => a < b)
  inner.dedup()
  Ladder.of([@coldest()] + inner + [@hottest()]) catch _ { panic("the rungs have been sorted") }
}
