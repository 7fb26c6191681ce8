// Counts round trips. A copy makes one by going from the hottest rung to the coldest and back, so
// each stands for a fresh state that was carried all the way down.

import ./placement { Origin }

// Where a copy is in its trip. It's waiting until the first time that it's on the hottest rung.
type Leg = waiting | going_down | going_up

type Traveler { leg: Leg = :waiting, trips: Size = 0 }

pub type Trips {
  travelers: List<Traveler>,
  pub readonly total: Size,
  // The trips that were made by copies that no longer run.
  pub readonly retired: Size = 0,
}
  claim @total == @travelers.sum(traveler => traveler.trips) + @retired

// The last copy starts on the hottest rung, so its first trip is already under way.
pub fn Trips.new(copies: Size) -> Trips {
  require copies >= 2

  claim result.copies() == copies and result.total == 0 and result.retired == 0
  claim result.has_counted([Ends { coldest: 0, hottest: copies - 1 }])

  var travelers = List.filled(copies, Traveler {})
  travelers[copies - 1].leg = :going_down
  Trips { travelers, total: 0 }
}

pub fn Trips.copies(self) -> Size { @travelers.size }

pub fn Trips.made_by(self, copy_id: Size) -> Size {
  require copy_id < @copies()

  @travelers[copy_id].trips
}

// Takes note of the copies that are on the two ends of the ladder after a step. Returns whether
// the hottest has just ended a trip.
pub fn Trips.observe(edit self, coldest: Size, hottest: Size) -> Bool {
  require coldest < @copies() and hottest < @copies()
  proved require coldest != hottest

  claim @copies() == (old self).copies() and @retired == old @retired
  claim @total == old @total + if result { 1 } else { 0 }
  claim every history: List<Ends> {
    if (old self).has_counted(history) { @has_counted(history + [Ends { coldest, hottest }]) }
  }

  if @travelers[coldest].leg is :going_down { @travelers[coldest].leg = :going_up }
  ended_trip = @travelers[hottest].leg is :going_up
  if ended_trip {
    @travelers[hottest].trips += 1
    @total += 1
  }

  @travelers[hottest].leg = :going_down
  ended_trip
}

// Hands each copy's count and leg on to the copy that continues it, or retires it if none does.
pub fn Trips.hand_over(edit self, origins: [Origin]) {
  proved require every origin in origins { origin.old_copy < @copies() }
  proved require placement.continues_none_twice(origins)

  claim @copies() == origins.size and @total == old @total
  claim every copy_id, origin in origins { @travelers[copy_id] == (old self).inherited_by(origin) }

  claim every history: List<Ends> {
    if (old self).has_counted(history) { @has_counted(renumbered(history, origins)) }
  }

  var left = replace(edit @travelers, [])
  for copy_id, origin in origins {
    invariant left.size == (old self).copies() and @travelers.size == copy_id
    invariant @total == @travelers.sum(each => each.trips) + left.sum(each => each.trips) + @retired
    invariant every done in 0..copy_id {
      @travelers[done] == (old self).inherited_by(origins[done])
    }

    invariant every to_do in copy_id..origins.size {
      origins[to_do].is_new
        or left[origins[to_do].old_copy] == (old @travelers)[origins[to_do].old_copy]
    }

    var traveler = Traveler {}
    if not origin.is_new { swap(edit traveler, edit left[origin.old_copy]) }
    @travelers.push(traveler)
  }

  @retired += left.sum(traveler => traveler.trips)
  prove every history: List<Ends> {
    if (old self).has_counted(history) { @has_counted(renumbered(history, origins)) }
  } by {
    prove every copy_id in 0..origins.size { has_same_past(history, origins, copy_id) } by {
      renumbering_keeps_the_past(history, origins, copy_id)
    }
  }
}

spec fn Trips.inherited_by(self, origin: Origin) -> Traveler {
  require origin.old_copy < @copies()

  if origin.is_new { Traveler { leg: :waiting, trips: 0 } } else { @travelers[origin.old_copy] }
}

// The copies that were on the two ends of the ladder at one time. A history has these for the
// start, and for each step since, in the copies' present numbers. Only claims use one, so it's
// never stored.
pub data Ends { coldest: Size, hottest: Size }

// Whether every copy's count and leg are right for this history.
pub spec fn Trips.has_counted(self, history: [Ends]) -> Bool {
  every copy_id, traveler in @travelers {
    traveler.trips == trips_in(history, copy_id)
      and (traveler.leg is not :waiting) == has_been_hottest(history, copy_id)
      and (traveler.leg is :going_up) == is_on_way_back(history, copy_id)
  }
}

// The same history in the copies' new numbers. A retired copy gets a number that no copy has.
pub spec fn renumbered(history: [Ends], origins: [Origin]) -> [Ends] {
  require origins.size < 1 << 56

  history.map(ends => {
    Ends { coldest: new_number(ends.coldest, origins), hottest: new_number(ends.hottest, origins) }
  })
}

spec fn new_number(old_copy: Size, origins: [Origin]) -> Size {
  require origins.size < 1 << 56

  origins.find_where(origin => origin.continues(old_copy)) else origins.size
}

// A copy that continues has been where its old self was, and a new one has been nowhere.
spec fn has_same_past(history: [Ends], origins: [Origin], copy_id: Int) -> Bool {
  require 0 <= copy_id < origins.size < 1 << 56

  now = renumbered(history, origins)
  origin = origins[copy_id]
  trips_in(now, copy_id) == (if origin.is_new { 0 } else { trips_in(history, origin.old_copy) })
    and has_been_hottest(now, copy_id)
      == (not origin.is_new and has_been_hottest(history, origin.old_copy))
    and is_on_way_back(now, copy_id)
      == (not origin.is_new and is_on_way_back(history, origin.old_copy))
}

proof fn renumbering_keeps_the_past(history: [Ends], origins: [Origin], copy_id: Size) {
  require copy_id < origins.size < 1 << 56
  require placement.continues_none_twice(origins)

  claim has_same_past(history, origins, copy_id)

  now = renumbered(history, origins)
  prove every turn, ends in history {
    (now[turn].coldest == copy_id) == origins[copy_id].continues(ends.coldest)
      and (now[turn].hottest == copy_id) == origins[copy_id].continues(ends.hottest)
  }

  if history.size > 0 {
    earlier = history[..history.size - 1]
    renumbering_keeps_the_past(earlier, origins, copy_id)
    prove now[..now.size - 1] == renumbered(earlier, origins)
  }
}

// How often the copy has reached the hottest rung on its way back from the coldest.
pub spec fn trips_in(history: [Ends], copy_id: Int) -> Int {
  latest = history.last() else return 0
  earlier = history[..history.size - 1]
  ends_trip = latest.hottest == copy_id and is_on_way_back(earlier, copy_id)
  trips_in(earlier, copy_id) + if ends_trip { 1 } else { 0 }
}

spec fn has_been_hottest(history: [Ends], copy_id: Int) -> Bool {
  history.any(ends => ends.hottest == copy_id)
}

// The copy has been on the hottest rung, and has been on the coldest since it was last there.
spec fn is_on_way_back(history: [Ends], copy_id: Int) -> Bool {
  has_been_hottest(history, copy_id) and any turn in 0..history.size {
    history[turn].coldest == copy_id
      and every later in turn..history.size { history[later].hottest != copy_id }
  }
}
