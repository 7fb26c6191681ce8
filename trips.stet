// Counts round trips. A copy makes one by going from the hottest rung to the coldest and back, so
// each stands for a fresh state that was carried all the way down.

import ./placement { Origin }

// Where a copy is in its trip. It's waiting until the first time that it's on the hottest rung.
type Leg = waiting | going_down | going_up

type Traveler { leg: Leg = :waiting, trips: Size = 0 }

pub type Trips {
  travelers: List<Traveler>,
  pub readonly total: Size,
  // The trips that were made by copies that no longer run.
  pub readonly retired: Size = 0,
}
  claim @total == @travelers.sum(traveler => traveler.trips) + @retired

// The last copy starts on the hottest rung, so its first trip is already under way.
pub fn Trips.new(copies: Size) -> Trips {
  require copies >= 2

  claim result.copies() == copies and result.total == 0
  claim result.has_counted([Ends { coldest: 0, hottest: copies - 1 }])

  var travelers = List.filled(copies, Traveler {})
  travelers[copies - 1].leg = :going_down
  Trips { travelers, total: 0 }
}

pub fn Trips.copies(self) -> Size { @travelers.size }

pub fn Trips.made_by(self, copy_id: Size) -> Size {
  require copy_id < @copies()

  @travelers[copy_id].trips
}

// Takes note of the copies that are on the two ends of the ladder after a step. Returns whether
// the hottest has just ended a trip.
pub fn Trips.observe(edit self, coldest: Size, hottest: Size) -> Bool {
  require coldest < @copies() and hottest < @copies()
  proved require coldest != hottest

  claim @copies() == (old self).copies()
  claim @total == old @total + if result { 1 } else { 0 }
  claim every history: List<Ends> {
    if (old self).has_counted(history) { @has_counted(history + [Ends { coldest, hottest }]) }
  }

  if @travelers[coldest].leg is :going_down { @travelers[coldest].leg = :going_up }
  ended_trip = @travelers[hottest].leg is :going_up
  if ended_trip {
    @travelers[hottest].trips += 1
    @total += 1
  }

  @travelers[hottest].leg = :going_down
  ended_trip
}

// Hands each copy's count and leg on to the copy that continues it, or retires it if none does.
pub fn Trips.hand_over(edit self, origins: [Origin]) {
  proved require every origin in origins { origin.old_copy < @copies() }

  var left = replace(edit @travelers, [])
  for origin in origins {
    var traveler = Traveler {}
    if not origin.is_new { swap(edit traveler, edit left[origin.old_copy]) }
    @travelers.push(traveler)
  }

  @retired += left.sum(traveler => traveler.trips)
}

// The copies that were on the two ends of the ladder at one time. A history has these for the
// start, and for each step since. Only claims use one, so it's never stored.
pub data Ends { coldest: Size, hottest: Size }

// Whether every copy's count and leg are right for this history.
pub spec fn Trips.has_counted(self, history: [Ends]) -> Bool {
  every copy_id, traveler in @travelers {
    traveler.trips == trips_in(history, copy_id)
      and (traveler.leg is not :waiting) == has_been_hottest(history, copy_id)
      and (traveler.leg is :going_up) == is_on_way_back(history, copy_id)
  }
}

// How often the copy has reached the hottest rung on its way back from the coldest.
pub spec fn trips_in(history: [Ends], copy_id: Int) -> Int {
  latest = history.last() else return 0
  earlier = history[..history.size - 1]
  ends_trip = latest.hottest == copy_id and is_on_way_back(earlier, copy_id)
  trips_in(earlier, copy_id) + if ends_trip { 1 } else { 0 }
}

spec fn has_been_hottest(history: [Ends], copy_id: Int) -> Bool {
  history.any(ends => ends.hottest == copy_id)
}

// The copy has been on the hottest rung, and has been on the coldest since it was last there.
spec fn is_on_way_back(history: [Ends], copy_id: Int) -> Bool {
  has_been_hottest(history, copy_id) and any turn in 0..history.size {
    history[turn].coldest == copy_id
      and every later in turn..history.size { history[later].hottest != copy_id }
  }
}
