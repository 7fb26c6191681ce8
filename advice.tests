test from_rejection_rates {
  [0.5, 0.5, 0.5, 0.5]      => :about(5)
  [0.1, 0.3, 0.2, 0.3, 0.1] => :about(3)
  [0.7, 0.7, 0.7]           => :about(5)
  [0.0, 0.0]                => :about(2)
  [0.75]                    => :about(3)
  [0.76, 0.0, 0.0]          => :at_least(3)
  [1.0, 1.0, 1.0]           => :at_least(7)
}

type Sixteenths = Int where 0 <= it <= 16
type Rates = List<Sixteenths> where it.size >= 1

// Sixteenths add up exactly, so this reaches the ties, which round up.
test "the count is twice the sum of the rates, rounded, plus one" (rates: Rates) {
  advice = from_rejection_rates(rates.map(rate => F64(rate) / 16.0))
  expect advice.copies() == max((rates.sum() + 4) / 8 + 1, 2)
}

test "advice reads as a phrase" {
  expect "{Advice.about(5)}" == "about 5 copies" and Advice.about(5).copies() == 5
  expect "{Advice.at_least(7)}" == "at least 7 copies" and Advice.at_least(7).copies() == 7
}
