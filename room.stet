// How many rungs there's room for between a ladder's ends, and how to fit them in. Rungs are
// strictly ordered, so each one needs a float of its own.

import ./ladder { Ladder }

// No list can be longer, though distant ends have more floats than this between them.
const most_rungs = 1 << 56

// There are at least this many floats from one end to the other, and a list can be that long.
pub spec fn has_room_for(ladder: Ladder, size: Int) -> Bool {
  size <= Int(ladder.hottest().bits()) - Int(ladder.coldest().bits()) + 1 and size <= 1 << 56
}

// Whether `size` rungs fit between this ladder's ends, without passing `most_rungs`.
pub fn is_enough(ladder: Ladder, size: Int) -> Bool {
  claim result == has_room_for(ladder, size)

  floats = float_number(ladder.hottest()) - float_number(ladder.coldest()) + 1
  size <= floats and size <= most_rungs
}

// Returns a ladder of `size` rungs between the same two ends, with each inner rung at the `wanted`
// temperature if it can be. Rungs that would meet go on neighboring floats, and leave one for each
// rung that's to come. So a crowd in one place never keeps the other rungs from moving.
pub fn fit(ends: Ladder, size: Size, wanted: fn(Int) -> F64) -> Ladder {
  proved require size >= 2 and has_room_for(ends, size)

  claim result.size() == size
  claim result.coldest() == ends.coldest() and result.hottest() == ends.hottest()

  (first, last) = (float_number(ends.coldest()), float_number(ends.hottest()))
  var temperatures: List<F64> = [ends.coldest()], number = first
  for rung in 1..size - 1 {
    invariant temperatures.size == rung and temperatures[0] == ends.coldest()
    invariant first <= number <= last - (size - rung)
    invariant temperatures[rung - 1] == float_numbered(number)
    invariant every hot in 0..rung {
      every cold in 0..hot { temperatures[cold] < temperatures[hot] }
    }

    number = float_number(wanted(rung)).clamp(number + 1, last - (size - 1 - rung))
    temperatures.push(float_numbered(number))
  }

  temperatures.push(ends.hottest())
  Ladder.of_ordered(temperatures)
}

// The bits of the positive floats number them in order, from 1 for the least up to infinity.
//
// A wanted temperature comes from `pow`, which the prover can't follow, so for all that's proved it
// could be negative or a NaN. `abs` clears the sign bit, without which the bits might not fit in an
// Int. It changes no real temperature.
fn float_number(temperature: F64) -> Int { Int(temperature.abs().bits()) }

fn float_numbered(number: Int) -> F64 {
  require number >= 1

  F64.from_bits(u64(number))
}

// `Tuner.respace` rests on this. It keeps the number of rungs, so it needn't ask if there's room.
pub proof fn has_room_for_own_rungs(ladder: Ladder) {
  claim has_room_for(ladder, ladder.size())

  each_rung_takes_a_float(ladder, ladder.size() - 1)
}

proof fn each_rung_takes_a_float(ladder: Ladder, rung: Size) {
  require rung < ladder.size()

  claim Int(ladder.temperatures[rung].bits()) - Int(ladder.coldest().bits()) >= rung

  if rung > 0 { each_rung_takes_a_float(ladder, rung - 1) }
}
