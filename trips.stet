// Counts round trips. A copy makes one by going from the hottest rung to the coldest and back, so
// each stands for a fresh state that was carried all the way down.

// Where a copy is in its trip. It's waiting until the first time that it's on the hottest rung.
type Leg = waiting | going_down | going_up

type Traveler { leg: Leg = :waiting, trips: Size = 0 }

pub type Trips { travelers: List<Traveler>, pub readonly total: Size }
  claim @total == @travelers.sum(traveler => traveler.trips)

// The last copy starts on the hottest rung, so its first trip is already under way.
pub fn Trips.new(copies: Size) -> Trips {
  require copies > 0

  claim result.copies() == copies and result.total == 0

  var travelers = List.filled(copies, Traveler {})
  travelers[copies - 1].leg = :going_down
  Trips { travelers, total: 0 }
}

pub fn Trips.copies(self) -> Size { @travelers.size }

pub fn Trips.made_by(self, copy_id: Size) -> Size {
  require copy_id < @copies()

  @travelers[copy_id].trips
}

// Takes note of the copies that are on the two ends of the ladder after a step. Returns whether
// the hottest has just ended a trip.
pub fn Trips.observe(edit self, coldest: Size, hottest: Size) -> Bool {
  require coldest < @copies() and hottest < @copies()

  claim @copies() == (old self).copies()
  claim @total == old @total + if result { 1 } else { 0 }

  if @travelers[coldest].leg is :going_down { @travelers[coldest].leg = :going_up }
  ended_trip = @travelers[hottest].leg is :going_up
  if ended_trip {
    @travelers[hottest].trips += 1
    @total += 1
  }

  @travelers[hottest].leg = :going_down
  ended_trip
}
