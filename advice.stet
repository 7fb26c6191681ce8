// How many copies are worth running.
//
// Between two given ends, the gaps' rejection rates add up to about the same total however many
// rungs there are. A copy makes round trips fastest when that total is shared out so that each gap
// rejects about half of its swaps. See Syed and others, "Non-reversible parallel tempering" (2022).

const best_rejection_rate = 0.5

// A rate can't pass 1 however wide its gap is. From here on it understates the width by a fifth or
// more, so the total is only a lower bound.
pub const saturated_rejection_rate = 0.75

// It's `at_least` if some gap rejected so many swaps that its real width couldn't be measured.
pub type Advice = about(copies: Int) | at_least(copies: Int)

pub Advice is Shown {
  fn text(self) -> Text {
    match self {
      :about(copies) => "about {copies} copies"
      :at_least(copies) => "at least {copies} copies"
    }
  }
}

pub fn Advice.copies(self) -> Int {
  match self {
    :about(copies) | :at_least(copies) => copies
  }
}

pub fn from_rejection_rates(rates: [F64]) -> Advice {
  // There are always enough copies for the two ends.
  claim result.copies() >= 2

  ideal_gaps = (rates.sum() / best_rejection_rate).round()
  gaps = ideal_gaps.to_int(0, 2 * rates.size) else panic("each rate is from 0 to 1")
  copies = max(gaps, 1) + 1
  if rates.any(rate => rate > saturated_rejection_rate) {
    :at_least(copies)
  } else {
    :about(copies)
  }
}
