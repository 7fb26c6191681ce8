// Compares the tuner with a plain model, which shares none of its code. The model takes its
// temperatures from the tuner, since respacing.tests and tuning.tests judge those.

import random
import tempering { Swap, Tuner }

type Model {
  holders: List<Size>,
  // For each copy, an h for every step that it ended on the hottest rung, and a c for the coldest.
  visits: List<Text>,
  // For each step so far, every gap's chance of a rejection.
  rejections: List<List<F64>> = [],
}

fn Model.new(copies: Size) -> Model {
  Model {
    holders: List.filled_by(copies, id => Size(id)),
    visits: List.filled_by(copies, id => if id == copies - 1 { "h" } else { "" }),
  }
}

fn Model.step(edit self, temperatures: [F64], energies: [F64], draws: [F64]) -> List<Swap> {
  before = @holders
  var swaps = List<Swap>(), rejections = List<F64>()
  for gap in 0..before.size - 1 {
    (cold, hot) = (before[gap], before[gap + 1])
    inverse_step = 1.0 / temperatures[gap] - 1.0 / temperatures[gap + 1]
    chance = min(1.0, (inverse_step * (energies[cold] - energies[hot])).exp())
    rejections.push(1.0 - chance)
    if (@rejections.size + gap) % 2 == 0 and draws[gap / 2] < chance {
      @holders.swap(gap, gap + 1)
      swaps.push(Swap { gap, heated: cold, cooled: hot })
    }
  }

  @rejections.push(rejections)
  @visits[@holders[0]].add("c")
  @visits[@holders[before.size - 1]].add("h")
  swaps
}

fn Model.round_trips_of(self, copy_id: Int) -> Int { @visits[copy_id].trim_chars("c").count("ch") }

type Copies = Int where 2 <= it <= 7
type StepNumber = Int where 0 <= it <= 150

test "the tuner agrees with a plain model" (copies: Copies, freeze_at: StepNumber, seed: u32) {
  var tuner = Tuner.new(0.5, 20.0, copies, first_round_steps: 2)
  var model = Model.new(copies), rng = random.new(seed)
  for step in 1..=126 {
    if step == freeze_at { tuner.freeze() }
    before = tuner
    energies = List.filled_by(copies, _ => F64(rng.below(5)))
    draws = List.filled_by(copies / 2, _ => rng.float())
    expect tuner.step(energies, draws) == model.step(before.temperatures(), energies, draws)
    for rung, id in model.holders {
      expect tuner.copy_at(rung) == id and tuner.rung_of(id) == rung
      expect tuner.round_trips_of(id) == model.round_trips_of(id)
    }

    ends_round = step is 2 | 6 | 14 | 30 | 62 | 126
    expect (tuner.last_round != before.last_round) == ends_round
    if tuner.is_frozen or not ends_round { expect tuner.temperatures() == before.temperatures() }
    if ends_round and tuner.last_round is some(round) {
      recent = model.rejections[step / 2 - 1..]
      for gap, rate in round.rejection_rates {
        expect rate.is_near(recent.sum(rates => rates[gap]) / F64(recent.size), 1e-9)
      }
    }
  }
}

type Action = report([F64; 5]) | freeze

// The energies are any floats at all, and the first rounds are so short that they respace on noise.
test "no report can break the ladder" (actions: List<Action>) {
  (coldest, hottest) = each(
    (1.0, 2.0),
    (5e-324, F64.max_value()),
    (1e-300, F64.infinity()),
    (1.0, F64.infinity()),
    (1e300, F64.infinity()),
  )
  var tuner = Tuner.new(coldest, hottest, 5, first_round_steps: 1)
  for action in actions {
    match action {
      :freeze => tuner.freeze()
      :report(energies) => if energies.any(energy => energy.is_nan()) {
        expect tuner.step(energies, [0.0, 1.0]) fails :energy_is_nan(_)
      } else {
        _ = tuner.step(energies, [0.0, 1.0])
      }
    }

    temperatures = tuner.temperatures()
    expect temperatures[0] == coldest and temperatures[4] == hottest
    for rung in 1..5 { expect temperatures[rung - 1] < temperatures[rung] }
    if tuner.last_round is some(round) {
      expect round.rejection_rates.all(rate => 0.0 <= rate <= 1.0)
      expect 2 <= round.advice().copies() <= 9
    }
  }
}
