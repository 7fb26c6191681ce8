import random
import tempering { Tuner }

const levels = [0.0, 1.0, 2.5, 4.0]

// Only the hottest copy ever changes its state, so all that the other rungs see has come to them by
// swaps. Any bias in those would show in full.
test "on a frozen ladder, each rung samples its own temperature" {
  var rng = random.new(each(1, 2)), tuner = Tuner.from_temperatures([0.7, 1.2, 2.5, F64.infinity()])
  tuner.freeze()

  steps = 200_000
  var states = [0; 4], visits = [[0; 4]; 4]
  for _ in 0..steps {
    states[tuner.copy_at(3)] = rng.below(4)
    _ = tuner.step(states.map(state => levels[state]), [rng.float(), rng.float()])
    for copy_id, state in states { visits[tuner.rung_of(copy_id)][state] += 1 }
  }

  for rung, temperature in tuner.temperatures() {
    weights = levels.map(energy => (-energy / temperature).exp())
    for state, weight in weights {
      expect (F64(visits[rung][state]) / F64(steps)).is_near(weight / weights.sum(), 0.015)
    }
  }
}
