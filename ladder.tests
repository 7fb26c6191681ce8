import ./tests/helpers { are_near }

test "a ladder keeps the temperatures that it's given" {
  ladder = Ladder.of([0.5, 1.0, 7.0])
  expect ladder.temperatures == [0.5, 1.0, 7.0]
  expect ladder.size() == 3 and ladder.coldest() == 0.5 and ladder.hottest() == 7.0
}

test "only the hottest rung can be infinite" {
  infinity = F64.infinity()
  expect Ladder.of([1.0, infinity]).hottest() == infinity
  expect Ladder.of([1.0, infinity, infinity]) fails :not_rising(2)
}

test "a ladder needs two ends" {
  expect Ladder.of([]) fails :too_few_rungs
  expect Ladder.of([1.0]) fails :too_few_rungs
}

test "a temperature has to be a positive number" {
  bad = each(0.0, -0.0, -1.0, F64.nan(), -F64.infinity())
  expect Ladder.of([bad, 1.0]) fails :not_positive(0)
  expect Ladder.of([1.0, bad]) fails :not_positive(1)
}

test "ties and unsorted temperatures are refused" {
  expect Ladder.of([1.0, 2.0, 2.0]) fails :not_rising(2)
  expect Ladder.of([2.0, 1.0, 3.0]) fails :not_rising(1)
}

test "a refusal says what's wrong" {
  expect "{LadderError.too_few_rungs}" == "a ladder needs at least two rungs"
  expect "{LadderError.not_positive(1)}" == "the temperature of rung 1 isn't a positive number"
  expect "{LadderError.not_rising(2)}" == "rung 2 isn't hotter than the rung below it"
  expect "{LadderError.too_crowded}".contains("too close")
}

test "a geometric ladder has equal ratios" {
  expect are_near(Ladder.geometric(1.0, 8.0, 4).temperatures, [1.0, 2.0, 4.0, 8.0])
  expect Ladder.geometric(1.0, 8.0, 2).temperatures == [1.0, 8.0]
  expect are_near(Ladder.geometric(1e-300, 1e300, 5).temperatures, [
    1e-300, 1e-150, 1.0, 1e150, 1e300,
  ])
}

test "a ladder to infinity has equal steps in the inverse temperature" {
  expect are_near(Ladder.geometric(3.0, F64.infinity(), 4).temperatures, [
    3.0,
    4.5,
    9.0,
    F64.infinity(),
  ])
}

test "a geometric ladder refuses bad ends and sizes" {
  bad = each(0.0, -1.0, F64.nan())
  expect Ladder.geometric(1.0, 2.0, each(1, 0, Int.min_value())) fails :too_few_rungs
  expect Ladder.geometric(bad, 2.0, 5) fails :not_positive(0)
  expect Ladder.geometric(1.0, bad, 5) fails :not_positive(4)
  expect Ladder.geometric(2.0, each(1.0, 2.0), 5) fails :not_rising(4)
}

test "rungs that can't be told apart are refused" {
  expect Ladder.geometric(1.0, 1.0 + F64.epsilon(), 2) succeeds
  expect Ladder.geometric(1.0, 1.0 + F64.epsilon(), 3) fails :too_crowded
  expect not room.is_enough(Ladder.of([1.0, 1.0 + F64.epsilon()]), 3)
}

test "rungs that would meet go on neighboring floats, and the others go where they should" {
  step = F64.epsilon()
  cold = Ladder.of([1.0, 1.0 + step, 16.0]).respaced([1.0, 0.0], 4)
  expect cold.temperatures == [1.0, 1.0 + step, 1.0 + 2.0 * step, 16.0]

  largest = F64.max_value()
  hot = Ladder.of([1.0, 16.0, largest, F64.infinity()]).respaced([1.0, 0.0, 2.0 / 3.0], 6)
  expect hot.temperatures[1].is_near(F64(16).cbrt(), 1e-12)
  expect hot.temperatures[3..] == [largest.nextafter(0.0), largest, F64.infinity()]
}

test "respacing can use every float between the ends, but a geometric ladder isn't squeezed in" {
  floats = List.filled_by(5, at => 1.0 + F64(at) * F64.epsilon())
  ladder = Ladder.of([floats[0], floats[2], floats[4]])
  rates = each([1.0, 0.0], [0.0, 1.0], [0.0, 0.0])
  expect ladder.respaced(rates, 5).temperatures == floats
  expect not room.is_enough(ladder, 6)
  expect Ladder.geometric(1e308, F64.infinity(), 5) fails :too_crowded
}

test "a gap overlaps those of another ladder that it's in, but not those that it only touches" {
  infinity = F64.infinity()
  other = Ladder.of([1.0, 2.0, 4.0, infinity])
  expect other.overlaps(other) == [(0, 1), (1, 2), (2, 3)]
  expect Ladder.of([1.0, 2.5, 3.0, infinity]).overlaps(other) == [(0, 2), (1, 2), (1, 3)]
  expect Ladder.of([1.0, 1.9, 4.1, infinity]).overlaps(other) == [(0, 1), (0, 3), (2, 3)]
}

test "rungs are added in order, once each, and only between the ends" {
  hottest = each(8.0, F64.infinity())
  ladder = Ladder.of([1.0, 4.0, hottest])
  extra = [5.0, 2.0, 4.0, 2.0, 1.0, 0.5, hottest, F64.infinity(), F64.nan()]
  expect ladder.with_rungs(extra).temperatures == [1.0, 2.0, 4.0, 5.0, hottest]
  expect ladder.with_rungs([]) == ladder
}

test "rungs move toward the gap that rejects the most" {
  ladder = Ladder.of([1.0, 2.0, 16.0])
  expect are_near(ladder.respaced([0.25, 0.75], 3).temperatures, [1.0, 4.0, 16.0])
  expect are_near(Ladder.of([1.0, 8.0, 16.0]).respaced([0.75, 0.25], 3).temperatures, [
    1.0, 4.0, 16.0,
  ])

  // Here the top gap's rejections are denser, so the rung leaves it more warily.
  wary = Ladder.of([1.0, 8.0, 9.0]).respaced([0.75, 0.25], 3)
  expect wary.temperatures[1].is_near(8.0 / F64(1.125).pow(F64(4).ln() / 0.25 / 3.0), 1e-12)
}

test "a rung moves no further into a very wide gap than into a merely wide one" {
  far = each(1e3, 1e9, 1e300)

  // The wide gap has to give up a twelfth of its rejections, and its neighbor's ratio is 2.
  ratio = F64(2).pow(-F64(0.4).ln() / 0.5 / 12.0)
  down = Ladder.of([1.0 / far, 1.0, 2.0]).respaced([0.6, 0.5], 3)
  expect are_near(down.temperatures, [1.0 / far, 1.0 / ratio, 2.0])
  expect are_near(Ladder.of([0.5, 1.0, far]).respaced([0.5, 0.6], 3).temperatures, [
    0.5,
    ratio,
    far,
  ])
}

test "a gap that rejects everything is split evenly, however narrow its neighbors are" {
  ladder = Ladder.of([0.999, 1.0, 1e3, 1001.0])
  expect are_near(ladder.respaced([0.5, 1.0, 0.5], 5).temperatures, [
    0.999,
    1.0,
    F64(1e3).sqrt(),
    1e3,
    1001.0,
  ])
}

test "rungs leave a gap that's one float wide, whose rate is only a rounding error" {
  next = F64(1e5).nextafter(F64.infinity())
  respaced = Ladder.of([1.0, 10.0, 1e5, next]).respaced([0.0, 0.9, 1e-16], 4).temperatures
  expect respaced[2] < 0.9e5
}

test "rungs leave the gaps that reject nothing" {
  ladder = Ladder.of([1.0, 2.0, 16.0, 17.0])
  expect are_near(ladder.respaced([0.0, 0.9, 0.0], 4).temperatures, [1.0, 4.0, 8.0, 17.0])
}

test "a ladder whose rejections are even stays as it is" {
  ladder = Ladder.of([1.0, 2.0, 16.0, 17.0, F64.infinity()])
  rate = each(0.0, 0.3, 1.0)
  expect are_near(ladder.respaced([rate; 4], 5, each(0.0, 1e12)).temperatures, ladder.temperatures)
}

test "respacing can add rungs or drop them" {
  ladder = Ladder.of([1.0, 2.0, 16.0])
  expect are_near(ladder.respaced([0.25, 0.75], 5).temperatures, [1.0, 2.0, 4.0, 8.0, 16.0])
  expect ladder.respaced([0.25, 0.75], 2).temperatures == [1.0, 16.0]
}

test "below an infinite rung, ratios are equal up to the energies' scale, and then inverses are" {
  e = F64(1).exp()
  ladder = Ladder.of([1.0, F64.infinity()])
  expected = [1.0, e.sqrt(), e, e * e.sqrt(), e * e, 2.0 * e * e, F64.infinity()]
  expect are_near(ladder.respaced([1.0], 7, top_scale: e * e).temperatures, expected)
}

test "the scale may be further above a rung than a float's ratio can be" {
  ladder = Ladder.of([1e-300, F64.infinity()])
  expect ladder.respaced([1.0], 3, top_scale: 1e299).temperatures[1].is_near(0.5214, 1e-4)
}

test "the scale changes nothing if the rungs are above it, or if the hottest is finite" {
  (hottest, top_scale) = each((F64.infinity(), 0.5), (F64.infinity(), 2.0), (16.0, 1e12))
  ladder = Ladder.of([1.0, 2.0, hottest])
  expect ladder.respaced([0.2, 1.0], 9, top_scale) == ladder.respaced([0.2, 1.0], 9)
}

type Percent = Int where 0 <= it <= 100
data Gap { growth: u8, rejected: Percent }
type Gaps = List<Gap> where 1 <= it.size <= 40
type Rungs = Int where 2 <= it <= 60

// The width, in the logarithm, that a gap's rejections would fill at the density of its neighbor's.
fn busy_width(widths: [F64], rates: [F64], gap: Int, neighbor: Int) -> F64 {
  if rates[neighbor] == 0.0 { return widths[gap] }
  min(widths[gap], -(1.0 - rates[gap]).ln() * widths[neighbor] / rates[neighbor])
}

// The rejections below a temperature, if each gap's lie next to the rungs that it shares with
// others.
fn rejections_below(ladder: Ladder, rates: [F64], temperature: F64) -> F64 {
  rungs = ladder.temperatures
  widths = List.filled_by(rates.size, gap => (rungs[gap + 1] / rungs[gap]).ln())
  var total = 0.0
  for gap, rate in rates {
    if rate == 0.0 { continue }
    up = (temperature / rungs[gap]).ln()
    down = (rungs[gap + 1] / temperature).ln()
    total += rate * match (gap > 0, gap + 1 < rates.size) {
      (false, false) => up / widths[gap]
      (true, false) => (up / busy_width(widths, rates, gap, gap - 1)).clamp(0.0, 1.0)
      (false, true) => (1.0 - down / busy_width(widths, rates, gap, gap + 1)).clamp(0.0, 1.0)
      (true, true) => {
        cold_half = (up / busy_width(widths, rates, gap, gap - 1)).clamp(0.0, 0.5)
        cold_half + (0.5 - down / busy_width(widths, rates, gap, gap + 1)).clamp(0.0, 0.5)
      }
    }
  }

  total
}

test "each new gap gets an equal share of the rejections" (gaps: Gaps, size: Rungs) {
  var temperatures: List<F64> = [0.01]
  for index, gap in gaps {
    temperatures.push(temperatures[index] * (1.01 + F64(gap.growth) / 9.0))
  }

  ladder = Ladder.of(temperatures)
  rates = gaps.map(gap => F64(gap.rejected) / 100.0)
  share = F64(gaps.sum(gap => gap.rejected)) / 100.0 / F64(size - 1)

  respaced = ladder.respaced(rates, size).temperatures
  for gap in 0..size - 1 {
    below = rejections_below(ladder, rates, respaced[gap])
    expect (rejections_below(ladder, rates, respaced[gap + 1]) - below).is_near(share, 1e-9)
  }
}
