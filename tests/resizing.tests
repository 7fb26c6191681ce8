// Changing the number of copies while tuning, on reports whose every answer is known.

import tempering { ResizeError, Tuner }
import ./helpers {
  continues, holders, last_round, new_from, run_with_equal_energies, run_with_rung_energies,
}

fn after_steps(temperatures: [F64], steps: Int, first_round_steps: Int = 16) -> Tuner {
  var tuner = Tuner.from_temperatures(temperatures, first_round_steps)
  run_with_equal_energies(edit tuner, steps)
  tuner
}

fn counts(tuner: Tuner) -> List<Size> {
  List.filled_by(tuner.copies(), id => tuner.round_trips_of(id))
}

fn rounded_ladder(tuner: Tuner) -> List<F64> { tuner.temperatures().map(each => each.round_to(9)) }

test "growing puts new copies between the old ones, and the turns carry on" {
  var tuner = after_steps([1.0, 4.0, 16.0], steps: 1, first_round_steps: 1)
  expect holders(tuner) == [1, 0, 2]
  expect tuner.resize(5) == [continues(0), continues(1), continues(2), new_from(1), new_from(0)]
  expect rounded_ladder(tuner) == [1.0, 2.0, 4.0, 8.0, 16.0] and holders(tuner) == [1, 3, 0, 4, 2]

  expect tuner.step([0.0; 3], [0.5]) fails :wrong_energy_count(5, 3)
  expect tuner.draws_per_step() == 2
  expect tuner.step([0.0; 5], [0.5, 0.5]).map(swap => swap.gap) == [1, 3]
  expect holders(tuner) == [1, 0, 3, 2, 4] and tuner.steps == 2
}

test "shrinking renumbers the copies that stay" {
  var tuner = after_steps([1.0, 2.0, 4.0, 8.0, 16.0], steps: 3, first_round_steps: 1)
  expect holders(tuner) == [3, 1, 4, 0, 2]
  expect tuner.resize(3) == [continues(2), continues(3), continues(4)]
  expect rounded_ladder(tuner) == [1.0, 4.0, 16.0] and holders(tuner) == [1, 2, 0]
}

test "the number can change twice with no step between, and the last round stays as it is" {
  var tuner = after_steps([1.0, 4.0, 16.0, 64.0], steps: 1, first_round_steps: 1)
  round = last_round(tuner)
  expect holders(tuner) == [1, 0, 3, 2]
  expect tuner.resize(3) == [continues(0), continues(1), continues(2)]
  expect rounded_ladder(tuner) == [1.0, 8.0, 64.0] and holders(tuner) == [1, 0, 2]

  expect tuner.resize(4) == [continues(0), continues(1), continues(2), new_from(0)]
  expect rounded_ladder(tuner) == [1.0, 4.0, 16.0, 64.0] and holders(tuner) == [1, 0, 3, 2]
  expect last_round(tuner) == round and round.temperatures() == [1.0, 4.0, 16.0, 64.0]
}

test "a retired copy's trips stay in the total, and the round under way starts again" {
  var tuner = after_steps([1.0, 4.0, 16.0], steps: 26)
  expect counts(tuner) == [4, 3, 4] and tuner.retired_round_trips() == 0
  expect tuner.resize(2) == [continues(0), continues(1)]
  expect counts(tuner) == [4, 3] and tuner.retired_round_trips() == 4 and tuner.round_trips() == 11

  run_with_equal_energies(edit tuner, 31)
  expect tuner.rounds_finished() == 1
  run_with_equal_energies(edit tuner, 1)
  round = last_round(tuner)
  expect tuner.steps == 58 and round.number == 2 and round.steps == 32 and round.round_trips == 16
  expect counts(tuner) == [12, 11] and tuner.round_trips() == 27
}

test "asking for the number that's running changes nothing, not even the round under way" {
  var tuner = after_steps([1.0, 4.0, 16.0], steps: 26)
  before = tuner
  expect tuner.resize(3) == [continues(0), continues(1), continues(2)]
  expect tuner == before

  run_with_equal_energies(edit tuner, 21)
  expect tuner.rounds_finished() == 1
  run_with_equal_energies(edit tuner, 1)
  expect tuner.steps == 48 and tuner.rounds_finished() == 2
}

test "a copy that continues finishes its trip, and a new one has none to finish" {
  var tuner = after_steps([1.0, 16.0], steps: 4, first_round_steps: 4)
  expect counts(tuner) == [0, 1]
  expect tuner.resize(3) == [continues(0), continues(1), new_from(0)]
  expect holders(tuner) == [0, 2, 1]

  run_with_equal_energies(edit tuner, 4)
  expect holders(tuner) == [1, 0, 2] and counts(tuner) == [1, 1, 0]
}

test "a ladder of many thousands of rungs grows and shrinks too" {
  var tuner = Tuner.new(1.0, 100.0, 100_001, first_round_steps: 1)
  run_with_equal_energies(edit tuner, 1)
  before = holders(tuner)
  expect tuner.resize(200_001).count(origin => origin.is_new) == 100_000
  for rung, copy_id in before { expect tuner.copy_at(2 * rung) == copy_id }

  expect tuner.resize(100_001).all(origin => not origin.is_new)
  expect holders(tuner) == before
}

test "a round that starts again forgets the rejections and the scale that it had measured" {
  var tuner = after_steps([1.0, 2.0, F64.infinity()], steps: 2, first_round_steps: 2)
  var undisturbed = copy tuner
  run_with_rung_energies(edit tuner, 3, [0.0, 0.0, 1e3])
  _ = tuner.resize(4)
  _ = undisturbed.resize(4)

  run_with_rung_energies(edit tuner, 4, [0.0, 0.0, 0.0, 1e12])
  run_with_rung_energies(edit undisturbed, 4, [0.0, 0.0, 0.0, 1e12])
  expect last_round(tuner).rejection_rates == [0.0, 0.0, 1.0]
  expect tuner.temperatures() == undisturbed.temperatures()
}

fn expect_refusal(take tuner: Tuner, copies: Int, reason: ResizeError) {
  before = tuner
  _ = tuner.resize(copies) catch e {
    expect e == reason and tuner == before
    return
  }

  panic("the request for {copies} copies was accepted")
}

test "a request is refused until a round has finished" {
  expect_refusal(after_steps([1.0, 4.0, 16.0], steps: 15), each(5, 3, 1), :no_finished_round)
}

test "a request for under 2 copies is refused" {
  copies = each(1, 0, -1, Int.min_value())
  expect_refusal(after_steps([1.0, 4.0, 16.0], steps: 16), copies, :too_few_copies)
}

test "every request is refused once the tuning is frozen" {
  var tuner = after_steps([1.0, 4.0, 16.0], steps: each(15, 16, 26))
  tuner.freeze()
  expect_refusal(tuner, each(5, 3, 1), :frozen)
}

test "a request for rungs that can't be told apart is refused" {
  expect_refusal(after_steps([1.0, 1.0 + F64.epsilon()], steps: each(16, 26)), 3, :too_crowded)
}

test "a request can use every float between the ends, but no more" {
  floats = List.filled_by(4, at => 1.0 + F64(at) * F64.epsilon())
  var tuner = after_steps([floats[0], floats[3]], steps: 16)
  expect tuner.resize(5) fails :too_crowded
  _ = tuner.resize(4)
  expect tuner.temperatures() == floats
}

test "a request for more copies than there are floats is refused at once" {
  var tuner = Tuner.new(1.0, each(16.0, 1e300, F64.infinity()), 3)
  run_with_rung_energies(edit tuner, 16, [0.0, 0.0, each(0.0, 1e9)])
  expect_refusal(tuner, each(1 << 60, Int.max_value()), :too_crowded)
}

test "the number that's running is accepted even if only a gap one float wide rejects" {
  var tuner = Tuner.from_temperatures([1.0, 1.0 + F64.epsilon(), 4.0], first_round_steps: 1)
  _ = tuner.step([0.0, F64.infinity(), 0.0], [0.5])
  before = tuner
  expect tuner.resize(3) == [continues(0), continues(1), continues(2)] and tuner == before
}

test "a refusal says why" {
  expect "{ResizeError.frozen}" == "the tuning is frozen"
  expect "{ResizeError.no_finished_round}" == "no round has finished yet"
  expect "{ResizeError.too_few_copies}" == "there have to be at least two copies"
  expect "{ResizeError.too_crowded}".starts_with("the rungs would be too close")
}
