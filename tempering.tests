import ./tests/helpers {
  finish_round, holders, last_round, run_with_equal_energies, run_with_rung_energies,
}

test "a new tuner has each copy on its own rung" {
  tuner = Tuner.new(1.0, 16.0, 3)
  expect tuner.temperatures() == [1.0, 4.0, 16.0] and holders(tuner) == [0, 1, 2]
  expect tuner.copies() == 3 and tuner.draws_per_step() == 1 and tuner.steps == 0
}

test "a tuner needs a proper ladder" {
  expect Tuner.new(1.0, 16.0, 1) fails :too_few_rungs
  expect Tuner.from_temperatures([1.0, 3.0, 2.0]) fails :not_rising(2)
}

test "even and odd gaps take turns" {
  var tuner = Tuner.from_temperatures([1.0, 2.0, 3.0, 4.0])
  expect tuner.step([0.0; 4], [0.5, 0.5]).map(swap => swap.gap) == [0, 2]
  expect tuner.step([0.0; 4], [0.5, 0.5]) == [Swap { gap: 1, heated: 0, cooled: 3 }]
  expect holders(tuner) == [1, 3, 0, 2] and tuner.steps == 2
  expect tuner.rung_of(0) == 2 and tuner.temperature_of(0) == 3.0
}

test "each gap is decided by its own random number" {
  // Both gaps have a chance of 1/e, or 0.368.
  var tuner = Tuner.from_temperatures([1.0, 2.0, 4.0, 8.0])
  expect tuner.step([0.0, 2.0, 0.0, 8.0], [0.37, 0.36]) == [Swap { gap: 2, heated: 2, cooled: 3 }]
}

test "energies are listed by copy, wherever the copies are" {
  var tuner = Tuner.from_temperatures([1.0, 2.0, 4.0])
  _ = tuner.step([0.0; 3], [0.5])
  expect holders(tuner) == [1, 0, 2]

  // Copy 0 is better than copy 2, which is just above it, though copy 1 isn't.
  expect tuner.step([-1000.0, 1000.0, 0.0], [0.5]).is_empty()
}

test "a bad report is refused, and changes nothing" {
  var tuner = Tuner.new(1.0, 16.0, 4)
  before = tuner
  expect tuner.step([0.0; 3], [0.5, 0.5]) fails :wrong_energy_count(4, 3)
  expect tuner.step([], []) fails :wrong_energy_count(4, 0)
  expect tuner.step([0.0; 4], [0.5; 4]) fails :wrong_draw_count(2, 4)
  expect tuner.step([0.0, 0.0, F64.nan(), 0.0], [0.5, 0.5]) fails :energy_is_nan(2)
  expect tuner.step([0.0; 4], [0.5, each(-0.1, 1.1, F64.nan())]) fails :draw_out_of_range(1)
  expect tuner == before
}

test "a report with several faults is refused for a count first, and then for its first NaN" {
  var tuner = Tuner.new(1.0, 16.0, 4)
  energies = [0.0, F64.nan(), F64.nan(), 0.0]
  expect tuner.step(energies, [2.0, 2.0]) fails :energy_is_nan(1)
  expect tuner.step(energies, [2.0]) fails :wrong_draw_count(2, 1)
}

test "a refusal says what's wrong with the report" {
  expect "{ReportError.wrong_energy_count(4, 3)}" == "expected 4 energies, but got 3"
  expect "{ReportError.wrong_draw_count(2, 4)}" == "expected 2 random numbers, but got 4"
  expect "{ReportError.energy_is_nan(2)}" == "the energy of copy 2 isn't a number"
  expect "{ReportError.draw_out_of_range(1)}" == "random number 1 isn't between 0 and 1"
}

test "with no rejections, every copy makes a round trip in twice as many steps as there are rungs" {
  copies = each(2, 3, 4, 9)
  var tuner = Tuner.new(1.0, 16.0, copies)
  run_with_equal_energies(edit tuner, 4 * copies)

  before = tuner
  run_with_equal_energies(edit tuner, 2 * copies)
  expect tuner.round_trips() == before.round_trips() + copies
  for copy_id in 0..copies {
    expect tuner.round_trips_of(copy_id) == before.round_trips_of(copy_id) + 1
  }
}

test "one gap that never swaps stops all round trips" {
  var tuner = Tuner.new(1.0, 16.0, 4)
  for _ in 0..100 {
    _ = tuner.step([0.0, 0.0, F64.infinity(), F64.infinity()], [0.0, 0.0])
  }

  expect tuner.round_trips() == 0
}

test "each round is twice as long as the one before" {
  var tuner = Tuner.new(1.0, 16.0, 3, first_round_steps: 3)
  for index, length in [3, 6, 12, 24] {
    run_with_equal_energies(edit tuner, length - 1)
    expect tuner.rounds_finished() == index
    run_with_equal_energies(edit tuner, 1)
    expect tuner.rounds_finished() == index + 1
    expect last_round(tuner).number == index + 1 and last_round(tuner).steps == length
  }
}

test "the first round has 16 steps by default" {
  var tuner = Tuner.new(1.0, 16.0, 3)
  run_with_equal_energies(edit tuner, 15)
  expect tuner.last_round is none
  run_with_equal_energies(edit tuner, 1)
  expect last_round(tuner).steps == 16
}

test "a round has each gap's mean chance of a rejection, and nothing from earlier rounds" {
  var tuner = Tuner.from_temperatures([1.0, 2.0, 4.0], first_round_steps: 2)
  run_with_rung_energies(edit tuner, 1, [0.0, 2.0, 2.0])
  run_with_rung_energies(edit tuner, 1, [0.0, 0.0, F64.infinity()])
  first = last_round(tuner)
  expect first.temperatures() == [1.0, 2.0, 4.0]
  expect first.rejection_rates[0].is_near((1.0 - F64(-1).exp()) / 2.0, 1e-15)
  expect first.rejection_rates[1] == 0.5

  run_with_equal_energies(edit tuner, 4)
  expect last_round(tuner).rejection_rates == [0.0, 0.0]
}

test "a round counts the trips that end in it" {
  var tuner = Tuner.new(1.0, 16.0, 3)
  run_with_equal_energies(edit tuner, 16)
  first = last_round(tuner).round_trips
  run_with_equal_energies(edit tuner, 32)
  expect last_round(tuner).round_trips == 16 and tuner.round_trips() == first + 16
}

test "the ladder is respaced when a round ends, and the copies keep their rungs" {
  var tuner = Tuner.from_temperatures([1.0, 4.0, 64.0], first_round_steps: 2)
  run_with_rung_energies(edit tuner, 1, [0.0, 0.0, F64.infinity()])
  expect tuner.temperatures() == [1.0, 4.0, 64.0] and holders(tuner) == [1, 0, 2]
  run_with_rung_energies(edit tuner, 1, [0.0, 0.0, F64.infinity()])
  expect tuner.temperatures() == [1.0, 16.0, 64.0] and holders(tuner) == [1, 0, 2]
}

test "late rounds halve the range that a shut gap can be in, just as early ones do" {
  // Only one gap rejects, so the middle rung moves halfway into what's left of it.
  var tuner = Tuner.from_temperatures([1.0, 4.0, 64.0], first_round_steps: 1)
  var cold = 1.0, hot = 64.0
  for round in 0..16 {
    is_above = round % 2 == 0
    if is_above { cold = tuner.temperatures()[1] } else { hot = tuner.temperatures()[1] }
    run_with_rung_energies(
      edit tuner,
      1 << round,
      if is_above { [0.0, 0.0, 1e9] } else { [0.0, 1e9, 1e9] },
    )
    expect ((tuner.temperatures()[1] / cold).ln() / (hot / cold).ln()).is_near(0.5, 0.01)
  }
}

// Runs a round in which the gap that spans this temperature rejects everything, and no other does.
fn run_round_with_band(edit tuner: Tuner, band: F64) {
  energies = tuner.temperatures().map(temperature => if temperature < band { 0.0 } else { 1e100 })
  _ = finish_round(edit tuner, energies)
}

test "a round that I keep gives the same suggestions however far the tuner goes on" {
  var tuner = Tuner.new(1.0, 64.0, 3, first_round_steps: 1)
  for _ in 0..4 { run_round_with_band(edit tuner, 10.0) }
  kept = last_round(tuner)
  suggested = kept.temperatures_for(5)
  for _ in 0..4 { run_round_with_band(edit tuner, each(10.0, 2.0)) }
  expect kept.temperatures_for(5) == suggested
}

test "suggestions for more copies put them where earlier rounds found the rejections" {
  var tuner = Tuner.new(1.0, 64.0, 3, first_round_steps: 1)
  for _ in 0..8 { run_round_with_band(edit tuner, 10.0) }
  expect last_round(tuner).temperatures_for(9)[1..8].all(each => each.is_near(10.0, 0.3))
}

test "a round with no rejections leaves the ladder as it is, whatever earlier rounds measured" {
  var tuner = Tuner.new(1.0, each(64.0, F64.infinity()), 5, first_round_steps: 1)
  rise = each(0.1, 1e9)
  for _ in 0..4 { _ = finish_round(edit tuner, [0.0, 0.0, rise, rise, rise]) }

  before = copy tuner.temperatures()
  run_with_equal_energies(edit tuner, 16)
  expect tuner.rounds_finished() == 5 and tuner.temperatures() == before
}

test "a band that has moved is found again, even just past where earlier rounds ruled it out" {
  var tuner = Tuner.new(1.0, 64.0, 3, first_round_steps: 1)
  for _ in 0..3 { run_round_with_band(edit tuner, 10.0) }
  moved = each(2.0, 7.5, 12.0, 17.0, 50.0)
  for _ in 0..14 { run_round_with_band(edit tuner, moved) }
  expect (tuner.temperatures()[1] / moved).is_near(1.0, 0.03)
}

test "what's remembered stops growing once rounds are held to the longest, frozen or not" {
  var tuner = Tuner.new(1.0, 64.0, 3, first_round_steps: 1, longest_round_steps: each(1, 3, 4))
  if each(false, true) { tuner.freeze() }
  for finished in 0..100 {
    _ = finish_round(edit tuner, [0.0, 1.0, 8.0])
    expect last_round(tuner).earlier.size == min(finished, 32)
  }
}

test "a frozen tuner still suggests rungs at a band that it found hundreds of rounds ago" {
  var tuner = Tuner.new(1.0, 64.0, 3, longest_round_steps: 1)
  for _ in 0..8 { run_round_with_band(edit tuner, 10.0) }
  tuner.freeze()
  for _ in 0..300 { run_round_with_band(edit tuner, 10.0) }
  expect last_round(tuner).temperatures_for(9)[1..8].all(each => each.is_near(10.0, 0.3))
}

test "even the rarest rejections move the ladder" {
  var tuner = Tuner.from_temperatures([1.0, 4.0, 64.0])
  run_with_rung_energies(edit tuner, 16, [0.0, 0.0, each(1e-3, 1e-8, 1e-14)])
  expect tuner.temperatures() == [1.0, 16.0, 64.0]
}

test "a ladder of many thousands of rungs is respaced too" {
  // Only the lower half of the ladder rejects, so every rung moves into that.
  gaps = 100_000
  var tuner = Tuner.new(1.0, 100.0, gaps + 1, first_round_steps: 1)
  energies =
    List.filled_by(gaps + 1, rung => { tuner.temperatures()[min(rung, gaps / 2)] * F64(gaps) })

  run_with_rung_energies(edit tuner, 1, energies)
  for rung in 0..gaps {
    expect tuner.temperatures()[rung].log10().is_near(F64(rung) / F64(gaps), 1e-9)
  }
}

test "a round with no rejections leaves the ladder exactly as it is" {
  temperatures = [1e-300, 0.1, 0.3, 0.7, 1.1, 1e5, each(1e300, F64.infinity())]
  var tuner = Tuner.from_temperatures(temperatures)
  run_with_rung_energies(edit tuner, 16, [6.0, 5.0, 4.0, 3.0, 2.0, 1.0, 0.0])
  expect tuner.rounds_finished() == 1 and tuner.temperatures() == temperatures
}

test "below an infinite rung, the ladder moves to the scale of the last round's energies" {
  var tuner = Tuner.from_temperatures([1.0, 2.0, F64.infinity()], first_round_steps: 2)
  run_with_rung_energies(edit tuner, 2, [-7e12, -7e12, -6e12])
  moved = tuner.temperatures()[1]
  expect moved.is_near((2e12 * F64(1).exp()).sqrt(), 1e-3)

  // Forbidden states have no scale, and the first round's isn't carried over.
  run_with_rung_energies(edit tuner, 4, [0.0, 0.0, F64.infinity()])
  expect tuner.temperatures()[1] == 2.0 * moved
}

test "rises that the top gap would accept don't drag its scale down" {
  var tuner = Tuner.from_temperatures([1.0, 2.0, F64.infinity()])
  run_with_rung_energies(edit tuner, 15, [0.0, 0.0, 1e-12])
  run_with_rung_energies(edit tuner, 1, [0.0, 0.0, 1e12])
  expect tuner.temperatures()[1].is_near((2e12 * F64(1).exp()).sqrt(), 1e-2)
}

test "rungs stay on neighboring floats while the rejections are there, and then move on" {
  crowded = [1.0, 1.0 + F64.epsilon(), 4.0]
  var tuner = Tuner.from_temperatures(crowded, first_round_steps: 1)
  run_with_rung_energies(edit tuner, 1, [0.0, F64.infinity(), 0.0])
  expect tuner.rounds_finished() == 1 and tuner.temperatures() == crowded
  run_with_rung_energies(edit tuner, 2, [0.0, 0.0, F64.infinity()])
  expect tuner.temperatures()[1].is_near(2.0, 1e-12)
}

test "a frozen ladder stays as it is, even on the last step of a round" {
  var tuner = Tuner.from_temperatures([1.0, 4.0, 64.0], first_round_steps: 2)
  run_with_rung_energies(edit tuner, each(0, 1), [0.0, 0.0, F64.infinity()])
  expect not tuner.is_frozen
  tuner.freeze()
  run_with_rung_energies(edit tuner, 20, [0.0, 0.0, F64.infinity()])
  expect tuner.is_frozen and tuner.temperatures() == [1.0, 4.0, 64.0]
}

test "the tuner never freezes itself, even when it has long had nothing to do" {
  var tuner = Tuner.from_temperatures([1.0, 4.0, 64.0], first_round_steps: 1)
  run_with_equal_energies(edit tuner, (1 << 15) - 1)
  expect tuner.rounds_finished() == 15 and not tuner.is_frozen

  run_with_rung_energies(edit tuner, 1 << 15, [0.0, 0.0, F64.infinity()])
  expect tuner.temperatures() == [1.0, 16.0, 64.0]
}

test "a frozen ladder is still measured, and its copies still travel" {
  var tuner = Tuner.new(1.0, 16.0, 3)
  tuner.freeze()
  run_with_equal_energies(edit tuner, 48)
  expect tuner.rounds_finished() == 2 and last_round(tuner).round_trips == 16
}

test "a frozen ladder's round suggests what an unfrozen one would have moved to" {
  var tuner = Tuner.from_temperatures([1.0, 2.0, F64.infinity()])
  var frozen = copy tuner
  frozen.freeze()
  run_with_rung_energies(edit tuner, 16, [0.0, 1.0, 1e12])
  run_with_rung_energies(edit frozen, 16, [0.0, 1.0, 1e12])
  expect last_round(frozen).temperatures_for(3) == tuner.temperatures()
}

test "a round suggests temperatures for another number of copies" {
  var tuner = Tuner.from_temperatures([1.0, 4.0, 64.0])
  run_with_rung_energies(edit tuner, 16, [0.0, 0.0, F64.infinity()])
  round = last_round(tuner)
  expect round.temperatures_for(3) == tuner.temperatures()
  expect round.temperatures_for(5).map(each => each.round_to(9)) == [1.0, 8.0, 16.0, 32.0, 64.0]
  expect round.temperatures_for(each(1, 0, -1)) fails :too_few_rungs
}

test "a round won't suggest temperatures that can't be told apart" {
  var tuner = Tuner.from_temperatures([1.0, 1.0 + F64.epsilon()])
  run_with_rung_energies(edit tuner, 16, [0.0, 0.0])
  expect last_round(tuner).temperatures_for(3) fails :too_crowded
}
