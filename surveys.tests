// The tests of forgetting, combining and suggesting share this.
pub fn survey(temperatures: [F64], rates: [F64]) -> Survey {
  Survey { ladder: Ladder.of(copy temperatures), rates: copy rates, top_scale: 0.0 }
}
