// Goes from what a round measured to the ladder that it suggests.

import ./combining
import ./ladder { Ladder }
import ./room
import ./surveys { Survey }
import ./trust

// Returns a ladder of `size` rungs between the same two ends, on which every gap should reject as
// many swaps as every other. The `ignored_gaps` coldest gaps get no rungs, since the search has
// stalled there. `earlier` has what the rounds before measured, oldest first.
pub fn ladder_for(measured: Survey, ignored_gaps: Size, earlier: [Survey], size: Size) -> Ladder {
  proved require size >= 2 and room.has_room_for(measured.ladder, size)

  claim result.size() == size
  claim result.coldest() == measured.ladder.coldest()
  claim result.hottest() == measured.ladder.hottest()

  latest = ignoring_coldest(measured, ignored_gaps)
  detailed = combining.in_detail(latest, earlier)
  best = if trust.is_worth_using(detailed, latest) { detailed } else { latest }
  evened_out(best, size)
}

// Returns a copy in which that many of the coldest gaps reject nothing. The round keeps its rates
// as they were measured, since later rounds compare their own with them.
fn ignoring_coldest(survey: Survey, gaps: Size) -> Survey {
  rates = List.filled_by(survey.rates.size, gap => if gap < gaps { 0.0 } else { survey.rates[gap] })
  Survey { ladder: survey.ladder, rates, top_scale: survey.top_scale }
}

// The rates of narrow gaps add up like distances, so this lays them end to end, cuts that line into
// equal parts, and puts a rung at the temperature of each cut.
fn evened_out(survey: Survey, size: Size) -> Ladder {
  proved require size >= 2 and room.has_room_for(survey.ladder, size)

  distances = rung_distances(survey.rates)
  total = distances[distances.size - 1]
  room.fit(survey.ladder, size, rung => {
    distance = total * F64(rung) / F64(size - 1)

    // This never finds a gap of no width, since that has no distance inside it.
    gap = distances[1..distances.size - 1].partition_point(start => start <= distance)
    survey.temperature_in(gap, (distance - distances[gap]) / (distances[gap + 1] - distances[gap]))
  })
}

// Returns how far each rung is from the coldest, which is the sum of the rejection rates below it.
// If nothing was rejected, all gaps count as equally wide, so that the ladder keeps its shape.
fn rung_distances(rejection_rates: [F64]) -> List<F64> {
  claim result.size == rejection_rates.size + 1

  any_rejected = rejection_rates.any(rate => rate > 0.0)
  var distances: List<F64> = [0.0], total = 0.0
  for rate in rejection_rates {
    total += if any_rejected { rate } else { 1.0 }
    distances.push(total)
  }

  distances
}
