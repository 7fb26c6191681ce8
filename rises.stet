// Finds the scale of the energies that a gap rejects. A rise is how far the hotter copy's energy is
// above the colder one's. Once a gap rejects nearly everything, its rate can't say how much hotter
// its cold side would have to be to let states through, but its rises can.

// From here on, a rise counts as a forbidden state. Such numbers often stand in for infinity, and
// the temperatures that would accept them could overflow.
const forbidden_rise = 1e300

// The scale is a power mean with this exponent. At zero that's the geometric mean, which one huge
// penalty would carry off. Much further below zero, it follows the few smallest rises, and so moves
// the rungs too slowly.
const exponent = -1.0 / 16.0

// Running totals, in which each rise is weighted by its chance of being rejected.
pub type Rises { weight: F64, powers: F64 }

pub fn Rises.new() -> Rises { Rises { weight: 0.0, powers: 0.0 } }

pub fn Rises.add(edit self, rise: F64, rejection_chance: F64) {
  claim identical(self, (old self).after(rise, rejection_chance))

  // No temperature lets a forbidden state through, so it says nothing about where rungs should go.
  // This also leaves out the NaN that two infinite energies give.
  if not (0.0 < rise < forbidden_rise) { return }

  @weight += rejection_chance
  @powers += rejection_chance * rise.pow(exponent)
}

// Returns the size of a typical rejected rise, or zero if there were none.
pub fn Rises.scale(self) -> F64 {
  if @weight == 0.0 { return 0.0 }

  (@powers / @weight).pow(1.0 / exponent)
}

// A rise counts for as much as its chance of being rejected, unless it's no rise or is forbidden.
pub spec fn Rises.after(self, rise: F64, rejection_chance: F64) -> Rises {
  if not (0.0 < rise < 1e300) { return self }

  Rises {
    weight: @weight + rejection_chance,
    powers: @powers + rejection_chance * rise.pow(exponent),
  }
}
