// The temperatures that the copies run at. Rung 0 is the coldest, and gap g lies between rungs g
// and g + 1.

pub type Ladder { pub readonly temperatures: List<F64> }
  claim is_ladder(@temperatures)

// Why a ladder couldn't be made.
pub type LadderError = too_few_rungs | not_positive(rung: Int) | not_rising(rung: Int)

pub LadderError is Shown {
  fn text(self) -> Text {
    match self {
      :too_few_rungs => "a ladder needs at least two rungs"
      :not_positive(rung) => "the temperature of rung {rung} isn't a positive number"
      :not_rising(rung) => "rung {rung} isn't hotter than the rung below it"
    }
  }
}

// There are two ends, and each rung is above zero and strictly hotter than all those below it.
pub spec fn is_ladder(temperatures: [F64]) -> Bool {
  temperatures.size >= 2
    and (every temperature in temperatures { temperature > 0.0 })
    and every hot in 0..temperatures.size {
      every cold in 0..hot { temperatures[cold] < temperatures[hot] }
    }
}

pub fn Ladder.of(take temperatures: List<F64>) -> Ladder fails LadderError {
  claim succeeds == is_ladder(old temperatures)
  claim if succeeds { identical(result.temperatures, old temperatures) }

  if temperatures.size < 2 { fail :too_few_rungs }
  for rung, temperature in temperatures {
    invariant every done in 0..rung { temperatures[done] > 0.0 }
    invariant every hot in 0..rung {
      every cold in 0..hot { temperatures[cold] < temperatures[hot] }
    }

    if temperature.is_nan() or temperature <= 0.0 { fail :not_positive(rung) }
    if rung > 0 and temperature <= temperatures[rung - 1] { fail :not_rising(rung) }
  }

  Ladder { temperatures }
}

pub fn Ladder.size(self) -> Size { @temperatures.size }

pub fn Ladder.coldest(self) -> F64 { @temperatures[0] }

pub fn Ladder.hottest(self) -> F64 { @temperatures[@temperatures.size - 1] }
