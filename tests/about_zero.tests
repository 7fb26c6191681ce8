// Real searches whose coldest temperature is "about zero". Their cold copies settle in different
// local minima, so every gap between them rejects nearly everything, wherever the rungs are.

import random
import tempering { Round, Tuner }
import /demo/tours { Tour, Town }

fn last_round(tuner: Tuner) -> Round { tuner.last_round else panic("no round has finished") }

// This stands in for slow/about_zero.stet.
test "a search for a short tour wastes few rungs on a coldest temperature of 1e-9" {
  set_time_limit(120s)

  var rng = random.new(each(1, 2, 3)), tuner = Tuner.new(1e-9, 100.0, 30)
  towns = List.filled_by(50, _ => Town { x: rng.float(), y: rng.float() })
  var tours = List.filled(30, Tour { towns })
  while tuner.rounds_finished() < 8 {
    for copy_id, edit tour in tours {
      for _ in 0..50 { tour.try_move(tuner.temperature_of(copy_id), edit rng) }
    }

    _ = tuner.step(tours.map(tour => tour.length()), List.filled_by(15, _ => rng.float()))
  }

  round = last_round(tuner)
  cold = round.temperatures().count(temperature => temperature < 0.001)
  shut = round.rejection_rates.count(rate => rate > 0.75)
  expect cold <= 8 and shut <= 6 and round.advice().copies() <= 40
}
