import ./surveys { survey }
import ./tests/helpers { are_near }

// The temperatures that these rates on this ladder lead to, with no earlier rounds.
fn Ladder.evened_by(self, rates: [F64], size: Size, top_scale: F64 = 0.0) -> List<F64> {
  evened_out(Survey { ladder: self, rates: copy rates, top_scale }, size).temperatures
}

test "rungs move toward the gap that rejects the most" {
  ladder = Ladder.of([1.0, 2.0, 16.0])
  expect are_near(ladder.evened_by([0.25, 0.75], 3), [1.0, 4.0, 16.0])
  expect are_near(Ladder.of([1.0, 8.0, 16.0]).evened_by([0.75, 0.25], 3), [1.0, 4.0, 16.0])

  // Here the top gap's rejections are denser, so the rung leaves it more warily.
  wary = Ladder.of([1.0, 8.0, 9.0]).evened_by([0.75, 0.25], 3)
  expect wary[1].is_near(8.0 / F64(1.125).pow(F64(4).ln() / 0.25 / 3.0), 1e-12)
}

test "a rung moves no further into a very wide gap than into a merely wide one" {
  far = each(1e3, 1e9, 1e300)

  // The wide gap has to give up a twelfth of its rejections, and its neighbor's ratio is 2.
  ratio = F64(2).pow(-F64(0.4).ln() / 0.5 / 12.0)
  down = Ladder.of([1.0 / far, 1.0, 2.0]).evened_by([0.6, 0.5], 3)
  expect are_near(down, [1.0 / far, 1.0 / ratio, 2.0])
  expect are_near(Ladder.of([0.5, 1.0, far]).evened_by([0.5, 0.6], 3), [0.5, ratio, far])
}

test "a gap that rejects everything is split evenly, however narrow its neighbors are" {
  ladder = Ladder.of([0.999, 1.0, 1e3, 1001.0])
  expect are_near(ladder.evened_by([0.5, 1.0, 0.5], 5), [0.999, 1.0, F64(1e3).sqrt(), 1e3, 1001.0])
}

test "rungs leave a gap that's one float wide, whose rate is only a rounding error" {
  next = F64(1e5).nextafter(F64.infinity())
  respaced = Ladder.of([1.0, 10.0, 1e5, next]).evened_by([0.0, 0.9, 1e-16], 4)
  expect respaced[2] < 0.9e5
}

test "rungs leave the gaps that reject nothing" {
  ladder = Ladder.of([1.0, 2.0, 16.0, 17.0])
  expect are_near(ladder.evened_by([0.0, 0.9, 0.0], 4), [1.0, 4.0, 8.0, 17.0])
}

test "a ladder whose rejections are even stays as it is" {
  ladder = Ladder.of([1.0, 2.0, 16.0, 17.0, F64.infinity()])
  rate = each(0.0, 0.3, 1.0)
  expect are_near(ladder.evened_by([rate; 4], 5, each(0.0, 1e12)), ladder.temperatures)
}

test "respacing can add rungs or drop them" {
  ladder = Ladder.of([1.0, 2.0, 16.0])
  expect are_near(ladder.evened_by([0.25, 0.75], 5), [1.0, 2.0, 4.0, 8.0, 16.0])
  expect ladder.evened_by([0.25, 0.75], 2) == [1.0, 16.0]
}

test "below an infinite rung, ratios are equal up to the energies' scale, and then inverses are" {
  e = F64(1).exp()
  ladder = Ladder.of([1.0, F64.infinity()])
  expected = [1.0, e.sqrt(), e, e * e.sqrt(), e * e, 2.0 * e * e, F64.infinity()]
  expect are_near(ladder.evened_by([1.0], 7, top_scale: e * e), expected)
}

test "the scale may be further above a rung than a float's ratio can be" {
  ladder = Ladder.of([1e-300, F64.infinity()])
  expect ladder.evened_by([1.0], 3, top_scale: 1e299)[1].is_near(0.5214, 1e-4)
}

test "the scale changes nothing if the rungs are above it, or if the hottest is finite" {
  (hottest, top_scale) = each((F64.infinity(), 0.5), (F64.infinity(), 2.0), (16.0, 1e12))
  ladder = Ladder.of([1.0, 2.0, hottest])
  expect ladder.evened_by([0.2, 1.0], 9, top_scale) == ladder.evened_by([0.2, 1.0], 9)
}

test "rungs that would meet go on neighboring floats, and the others go where they should" {
  step = F64.epsilon()
  cold = Ladder.of([1.0, 1.0 + step, 16.0]).evened_by([1.0, 0.0], 4)
  expect cold == [1.0, 1.0 + step, 1.0 + 2.0 * step, 16.0]

  largest = F64.max_value()
  hot = Ladder.of([1.0, 16.0, largest, F64.infinity()]).evened_by([1.0, 0.0, 2.0 / 3.0], 6)
  expect hot[1].is_near(F64(16).cbrt(), 1e-12)
  expect hot[3..] == [largest.nextafter(0.0), largest, F64.infinity()]
}

test "respacing can use every float between the ends" {
  floats = List.filled_by(5, at => 1.0 + F64(at) * F64.epsilon())
  ladder = Ladder.of([floats[0], floats[2], floats[4]])
  rates = each([1.0, 0.0], [0.0, 1.0], [0.0, 0.0])
  expect ladder.evened_by(rates, 5) == floats
  expect not room.is_enough(ladder, 6)
}

type Percent = Int where 0 <= it <= 100
data Gap { growth: u8, rejected: Percent }
type Gaps = List<Gap> where 1 <= it.size <= 40
type Rungs = Int where 2 <= it <= 60

// The width, in the logarithm, that a gap's rejections would fill at the density of its neighbor's.
fn busy_width(widths: [F64], rates: [F64], gap: Int, neighbor: Int) -> F64 {
  if rates[neighbor] == 0.0 { return widths[gap] }
  min(widths[gap], -(1.0 - rates[gap]).ln() * widths[neighbor] / rates[neighbor])
}

// The rejections below a temperature, if each gap's lie next to the rungs that it shares with
// others.
fn rejections_below(ladder: Ladder, rates: [F64], temperature: F64) -> F64 {
  rungs = ladder.temperatures
  widths = List.filled_by(rates.size, gap => (rungs[gap + 1] / rungs[gap]).ln())
  var total = 0.0
  for gap, rate in rates {
    if rate == 0.0 { continue }
    up = (temperature / rungs[gap]).ln()
    down = (rungs[gap + 1] / temperature).ln()
    total += rate * match (gap > 0, gap + 1 < rates.size) {
      (false, false) => up / widths[gap]
      (true, false) => (up / busy_width(widths, rates, gap, gap - 1)).clamp(0.0, 1.0)
      (false, true) => (1.0 - down / busy_width(widths, rates, gap, gap + 1)).clamp(0.0, 1.0)
      (true, true) => {
        cold_half = (up / busy_width(widths, rates, gap, gap - 1)).clamp(0.0, 0.5)
        cold_half + (0.5 - down / busy_width(widths, rates, gap, gap + 1)).clamp(0.0, 0.5)
      }
    }
  }

  total
}

test "each new gap gets an equal share of the rejections" (gaps: Gaps, size: Rungs) {
  var temperatures: List<F64> = [0.01]
  for index, gap in gaps {
    temperatures.push(temperatures[index] * (1.01 + F64(gap.growth) / 9.0))
  }

  ladder = Ladder.of(temperatures)
  rates = gaps.map(gap => F64(gap.rejected) / 100.0)
  share = F64(gaps.sum(gap => gap.rejected)) / 100.0 / F64(size - 1)

  respaced = ladder.evened_by(rates, size)
  for gap in 0..size - 1 {
    below = rejections_below(ladder, rates, respaced[gap])
    expect (rejections_below(ladder, rates, respaced[gap + 1]) - below).is_near(share, 1e-9)
  }
}

test "earlier surveys move no rung if they only differ a little from the latest" {
  earlier = [survey([1.0, 2.0, 16.0, 64.0], [0.3, 0.5, 0.3])]
  latest = survey([1.0, 4.0, 8.0, 64.0], [0.5, 0.2, 0.6])
  size = each(4, 9)
  expect ladder_for(latest, 0, earlier, size) == evened_out(latest, size)
}

test "rungs stay in a narrow band that's at either end of a wide gap" {
  earlier = [survey([1.0, 100.0, 101.0, 1e4], [0.0, 1.0, 0.0])]
  latest = survey([1.0, 2.0, 100.5, 1e4], each([0.0, 0.6, 0.4], [0.0, 0.4, 0.6]))
  respaced = ladder_for(latest, 0, earlier, 4)
  expect respaced.temperatures[1..3].all(temperature => 100.0 < temperature < 101.0)
}

test "earlier surveys move no rung if they trace the rejections to a few floats" {
  earlier = [survey([1.0, 100.0, 100.0 + each(2e-14, 5e-12), 1e4], [0.0, 1.0, 0.0])]
  latest = survey([1.0, 2.0, 1e4], [0.2, 1.0])
  size = each(3, 9)
  expect ladder_for(latest, 0, earlier, size) == evened_out(latest, size)
}

test "a band of 1 in a trillion still draws the rungs" {
  earlier = [survey([1.0, 100.0, 100.0 + 1e-10, 1e4], [0.0, 1.0, 0.0])]
  latest = survey([1.0, 2.0, 1e4], [0.2, 1.0])
  expect ladder_for(latest, 0, earlier, 3).temperatures[1].is_near(100.0, 1e-9)
}
