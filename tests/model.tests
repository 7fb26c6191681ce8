// Compares the tuner with a plain model, which shares none of its code. The model takes its
// temperatures from the tuner, since respacing.tests and tuning.tests judge those.

import random
import tempering { Origin, Swap, Tuner }
import ./helpers { last_round, step_with_halves }

type Model {
  holders: List<Size>,
  // For each copy, an h for every step that it ended on the hottest rung, and a c for the coldest.
  visits: List<Text>,
  // For each step so far, every gap's chance of a rejection.
  rejections: List<List<F64>> = [],
  retired_trips: Int = 0,
}

fn Model.new(copies: Size) -> Model {
  Model {
    holders: List.filled_by(copies, id => Size(id)),
    visits: List.filled_by(copies, id => if id == copies - 1 { "h" } else { "" }),
  }
}

fn Model.step(edit self, temperatures: [F64], energies: [F64], draws: [F64]) -> List<Swap> {
  before = @holders
  var swaps = List<Swap>(), rejections = List<F64>()
  for gap in 0..before.size - 1 {
    (cold, hot) = (before[gap], before[gap + 1])
    inverse_step = 1.0 / temperatures[gap] - 1.0 / temperatures[gap + 1]
    chance = min(1.0, (inverse_step * (energies[cold] - energies[hot])).exp())
    rejections.push(1.0 - chance)
    if (@rejections.size + gap) % 2 == 0 and draws[gap / 2] < chance {
      @holders.swap(gap, gap + 1)
      swaps.push(Swap { gap, heated: cold, cooled: hot })
    }
  }

  @rejections.push(rejections)
  @visits[@holders[0]].add("c")
  @visits[@holders[before.size - 1]].add("h")
  swaps
}

fn Model.round_trips_of(self, copy_id: Int) -> Int { @visits[copy_id].trim_chars("c").count("ch") }

// The rung below `size` that's nearest to this fraction, or the colder of two.
fn nearest_rung(size: Int, numerator: Int, denominator: Int) -> Int {
  distances = List.filled_by(size, rung => (rung * denominator - numerator).abs())
  distances.find(distances.sorted()[0]) else panic("the least distance is one of them")
}

fn Model.grow(edit self, n: Int) -> List<Origin> {
  m = @holders.size
  moved = List.filled_by(m, j => nearest_rung(n, j * (n - 1), m - 1))
  var origins = List.filled_by(m, old_copy => Origin { old_copy, is_new: false })
  var holders = List<Size>(), below = @holders[0]
  for rung in 0..n {
    if moved.find(rung) is some(j) {
      below = @holders[j]
      holders.push(below)
    } else {
      holders.push(origins.size)
      origins.push(Origin { old_copy: below, is_new: true })
      @visits.push("")
    }
  }

  @holders = holders
  origins
}

fn Model.shrink(edit self, n: Int) -> List<Origin> {
  m = @holders.size
  staying = List.filled_by(n, k => @holders[nearest_rung(m, k * (m - 1), n - 1)])
  for id in 0..m {
    if not staying.has(id) { @retired_trips += @round_trips_of(id) }
  }

  @holders = staying.map(id => staying.count(other => other < id))
  @visits = staying.sorted().map(id => @visits[id])
  staying.sorted().map(old_copy => Origin { old_copy, is_new: false })
}

fn Model.round_trips(self) -> Int {
  List.filled_by(@visits.size, id => @round_trips_of(id)).sum() + @retired_trips
}

// The steps in a round, if this many have finished before it, and the first was to have 2.
fn round_length(rounds_finished: Int, longest: Longest?) -> Int {
  var length = min(2, longest else 2)
  for _ in 0..rounds_finished { length = min(2 * length, longest else Int.max_value()) }
  length
}

type Longest = Int where 1 <= it <= 40
type Copies = Int where 2 <= it <= 7
type StepNumber = Int where 0 <= it <= 150

test "the tuner agrees with a plain model" (
  copies: Copies,
  freeze_at: StepNumber,
  limit: Longest,
  seed: u32,
) {
  longest: Longest? = each(none, limit)
  var tuner = Tuner.new(0.5, 20.0, copies, first_round_steps: 2, longest_round_steps: longest)
  var model = Model.new(copies), rng = random.new(seed)
  var round_start = 0, rounds_finished = 0
  for step in 1..=126 {
    if step == freeze_at { tuner.freeze() }
    before = tuner
    energies = List.filled_by(copies, _ => F64(rng.below(5)))
    draws = List.filled_by(copies / 2, _ => rng.float())
    expect tuner.step(energies, draws) == model.step(before.temperatures(), energies, draws)
    for rung, id in model.holders {
      expect tuner.copy_at(rung) == id and tuner.rung_of(id) == rung
      expect tuner.round_trips_of(id) == model.round_trips_of(id)
    }

    ends_round = step == round_start + round_length(rounds_finished, longest)
    if longest is none { expect ends_round == (step is 2 | 6 | 14 | 30 | 62 | 126) }
    expect (tuner.last_round != before.last_round) == ends_round
    if tuner.is_frozen or not ends_round { expect tuner.temperatures() == before.temperatures() }
    if ends_round and tuner.last_round is some(round) {
      recent = model.rejections[round_start..]
      for gap, rate in round.rejection_rates {
        expect rate.is_near(recent.sum(rates => rates[gap]) / F64(recent.size), 1e-9)
      }

      round_start = step
      rounds_finished += 1
    }
  }
}

type ManyCopies = Int where 2 <= it <= 14

test "the tuner agrees with the model as the number of copies changes" (
  copies: ManyCopies,
  limit: Longest,
  seed: u32,
) {
  longest: Longest? = each(none, limit)
  var tuner = Tuner.new(0.5, 20.0, copies, first_round_steps: 2, longest_round_steps: longest)
  var model = Model.new(copies), rng = random.new(seed)

  // The steps and the trips that there had been when the round under way began.
  var round_start = 0, trips_before_round = 0, rounds_finished = 0
  for step in 1..=200 {
    while rounds_finished > 0 and rng.chance(0.05) {
      round = last_round(tuner)
      (m, n) = (tuner.copies(), 2 + rng.below(13))
      expect tuner.resize(n) == if n > m { model.grow(n) } else { model.shrink(n) }
      expect tuner.temperatures() == round.temperatures_for(n) and tuner.last_round == round
      if n != m {
        round_start = step - 1
        trips_before_round = model.round_trips()
      }
    }

    // The energies are close, so that even a long ladder has round trips.
    before = tuner
    energies = List.filled_by(model.holders.size, _ => 0.5 * F64(rng.below(5)))
    draws = List.filled_by(model.holders.size / 2, _ => rng.float())
    expect tuner.step(energies, draws) == model.step(before.temperatures(), energies, draws)
    expect tuner.steps == step and tuner.round_trips() == model.round_trips()
    expect tuner.retired_round_trips() == model.retired_trips
    for rung, id in model.holders {
      expect tuner.copy_at(rung) == id and tuner.rung_of(id) == rung
      expect tuner.round_trips_of(id) == model.round_trips_of(id)
    }

    recent = model.rejections[round_start..]
    if recent.size < round_length(rounds_finished, longest) {
      expect tuner.last_round == before.last_round and tuner.temperatures() == before.temperatures()
      continue
    }

    rounds_finished += 1
    round = last_round(tuner)
    expect round.number == rounds_finished and round.steps == recent.size
    expect round.round_trips == model.round_trips() - trips_before_round
    for gap, rate in round.rejection_rates {
      expect rate.is_near(recent.sum(rates => rates[gap]) / F64(recent.size), 1e-9)
    }

    round_start = step
    trips_before_round = model.round_trips()
  }
}

test "a longest round changes nothing until a round is cut short" (
  copies: Copies,
  longest: Longest,
  seed: u32,
) {
  var held = Tuner.new(0.5, 20.0, copies, first_round_steps: 2, longest_round_steps: longest)
  var free = Tuner.new(0.5, 20.0, copies, first_round_steps: 2), rng = random.new(seed)
  while held.rounds_finished() == free.rounds_finished() {
    expect held.temperatures() == free.temperatures() and held.last_round == free.last_round
    energies = List.filled_by(copies, _ => F64(rng.below(5)))
    draws = List.filled_by(copies / 2, _ => rng.float())
    expect held.step(energies, draws) == free.step(energies, draws)
    expect held.round_trips() == free.round_trips()
  }

  expect held.last_round?.steps == longest and round_length(free.rounds_finished(), none) > longest
}

type Action = report([F64; 5]) | freeze

// The energies are any floats at all, and the first rounds are so short that they respace on noise.
test "no report can break the ladder" (actions: List<Action>) {
  (coldest, hottest) = each(
    (1.0, 2.0),
    (5e-324, F64.max_value()),
    (1e-300, F64.infinity()),
    (1.0, F64.infinity()),
    (1e300, F64.infinity()),
  )
  var tuner = Tuner.new(coldest, hottest, 5, first_round_steps: 1)
  for action in actions {
    match action {
      :freeze => tuner.freeze()
      :report(energies) => if energies.any(energy => energy.is_nan()) {
        expect tuner.step(energies, [0.0, 1.0]) fails :energy_is_nan(_)
      } else {
        _ = tuner.step(energies, [0.0, 1.0])
      }
    }

    temperatures = tuner.temperatures()
    expect temperatures[0] == coldest and temperatures[4] == hottest
    for rung in 1..5 { expect temperatures[rung - 1] < temperatures[rung] }
    if tuner.last_round is some(round) {
      expect round.rejection_rates.all(rate => 0.0 <= rate <= 1.0)
      expect 2 <= round.advice().copies() <= 9
    }
  }
}

type Request = report([F64; 7]) | resize(Copies)

test "no change in the number of copies can break the ladder" (requests: List<Request>) {
  (coldest, hottest) = each(
    (1.0, 2.0),
    (1.0, 1.0 + 4.0 * F64.epsilon()),
    (5e-324, F64.max_value()),
    (1e-300, F64.infinity()),
    (1e300, F64.infinity()),
  )
  var tuner = Tuner.new(coldest, hottest, 2, first_round_steps: 1)
  for request in requests {
    before = tuner
    match request {
      :resize(copies) => {
        _ = tuner.resize(copies) catch e {
          expect tuner == before
          expect e == if before.steps == 0 { :no_finished_round } else { :too_crowded }
          continue
        }

        expect tuner.copies() == copies and tuner.round_trips() == before.round_trips()
      }
      :report(energies) => {
        // The tuner refuses a NaN, which the test above covers.
        reported = energies[..tuner.copies()].map(each => if each.is_nan() { 0.0 } else { each })
        step_with_halves(edit tuner, reported)
      }
    }

    temperatures = tuner.temperatures()
    expect temperatures[0] == coldest and temperatures.last() == hottest
    for rung in 1..tuner.copies() { expect temperatures[rung - 1] < temperatures[rung] }
  }
}
