// Measures the ladder in rounds. Each round is twice as long as the one before, so the early ones
// move the rungs quickly, and the later ones place them precisely. The user may set a longest
// round, at which they stop growing.

import ./advice { Advice }
import ./climbs { Climbs }
import ./forgetting
import ./ladder { Ladder, LadderError }
import ./rises { Rises }
import ./room
import ./suggestion
import ./surveys { Survey }

pub type RoundLength = Int where it >= 1

// What was measured in one finished round.
pub type Round {
  // The first round is number 1.
  pub readonly number: Size,
  pub readonly steps: Size,
  // The share of swaps that each gap rejects, from 0 to 1, coldest first.
  pub readonly rejection_rates: List<F64>,
  // The round trips that ended in this round.
  pub readonly round_trips: Size,
  // The ladder that it ran on, with what it measured there.
  internal readonly survey: Survey,
  // How many of the coldest gaps get no rungs, since the search has stalled there.
  ignored_gaps: Size,
  // What the rounds before it measured, oldest first, as far back as it agrees with them. Once
  // rounds are cut short, some of those are left out.
  internal readonly earlier: List<Survey>,
}
  // Callers can't see a survey, so its rates are repeated for them.
  claim identical(@rejection_rates, @survey.rates)
  claim every rate in @rejection_rates { 0.0 <= rate <= 1.0 }

  // What's remembered grows with the rounds, and not with the steps.
  claim @earlier.size < @number

// The temperatures that the round ran at, coldest first.
pub fn Round.temperatures(self) -> [F64] { @survey.ladder.temperatures }

internal spec fn Round.ran_between_ends_of(self, other: Ladder) -> Bool {
  @survey.ladder.coldest() == other.coldest() and @survey.ladder.hottest() == other.hottest()
}

// How many copies are worth running between these two ends.
pub fn Round.advice(self) -> Advice {
  claim 2 <= result.copies() < 2 * @temperatures().size
  claim (result is :at_least(_)) == @rejection_rates.any(rate => rate > 0.75)

  advice.from_rejection_rates(@rejection_rates)
}

// Returns temperatures for any number of copies between the same two ends, spaced by what this
// round and those before it measured. It's the ladder that `Tuner.resize` moves to.
pub fn Round.temperatures_for(self, copies: Int) -> List<F64> fails LadderError {
  // Only the two ends limit the number. Nothing that was reported does.
  claim succeeds == (copies >= 2 and room.has_room_for(@survey.ladder, copies))
  claim if succeeds {
    ladder.is_ladder(result)
      and result.size == copies
      and result.first() == @temperatures().first()
      and result.last() == @temperatures().last()
  }

  if copies < 2 { fail :too_few_rungs }
  if not room.is_enough(@survey.ladder, copies) { fail :too_crowded }
  @suggested_ladder(copies).temperatures
}

// Tuning and `temperatures_for` both come here, so that they agree.
internal fn Round.suggested_ladder(self, size: Size) -> Ladder {
  proved require size >= 2 and room.has_room_for(@survey.ladder, size)

  suggestion.ladder_for(@survey, @ignored_gaps, @earlier, size)
}

// Returns this round, remembering those before it unless it contradicts them.
internal fn Round.after(take self, previous: Round) -> Round {
  proved require previous.number < @number

  claim identical(result, Round { ..old self, earlier: result.earlier })
  claim result.remembers_only(previous) and result.remembers_few_more_than(previous)

  var earlier = copy forgetting.agreeing(@survey, previous.earlier + [previous.survey])

  // Rounds that double are always few, but those that are cut short pile up with the steps.
  if @steps < 2 * previous.steps { earlier = forgetting.thinned(earlier) }
  Round { ..self, earlier }
}

// Whatever this round remembers is exactly what the previous one measured, after the latest few
// that it remembered in turn. If it was cut short and remembers 32 or more, one may be left out.
internal spec fn Round.remembers_only(self, previous: Round) -> Bool {
  newest = @earlier.last() else return true
  inherited = @earlier[..@earlier.size - 1]
  may_skip = @steps < 2 * previous.steps and @earlier.size >= 32
  identical(newest, previous.survey)
    and (are_latest(inherited, previous.earlier)
      or (may_skip and are_latest_but_one(inherited, previous.earlier)))
}

spec fn are_latest(kept: [Survey], known: [Survey]) -> Bool {
  kept.size <= known.size and identical(kept, known[known.size - kept.size..])
}

spec fn are_latest_but_one(kept: [Survey], known: [Survey]) -> Bool {
  kept.size < known.size and forgetting.lacks_one(kept, known[known.size - kept.size - 1..])
}

// Past 32, what's remembered only grows when the rounds double.
internal spec fn Round.remembers_few_more_than(self, previous: Round) -> Bool {
  @steps >= 2 * previous.steps or @earlier.size <= max(previous.earlier.size, 32)
}

// Advice comes from what one round measured, and suggestions from that and what it remembers.
// Neither depends on how early or late the round was.
pub proof fn only_measurements_matter(a: Round, b: Round, size: Int) {
  require identical(a.survey, b.survey)

  claim a.advice() == b.advice()

  spec knows_the_same = a.ignored_gaps == b.ignored_gaps and identical(a.earlier, b.earlier)
  claim if knows_the_same and a.temperatures_for(size) returns first {
    b.temperatures_for(size) returns second and identical(first, second)
  }
}

// The running totals of the round that's under way.
pub type Tally {
  pub readonly rounds_finished: Size = 0,
  pub readonly length: RoundLength,
  pub readonly longest: RoundLength?,
  pub readonly steps: Size = 0,
  pub readonly round_trips: Size = 0,
  pub readonly rejections: List<F64>,
  pub readonly top_rises: Rises = Rises.new(),
  pub readonly climbs: Climbs,
}
  claim @climbs.rungs() == @rejections.size + 1
  claim if @longest is some(limit) { @length <= limit }
  claim every total in @rejections { is_possible_total(total, @steps) }

// Starts a round of the wanted length, or of the longest if that's shorter.
pub fn Tally.new(gaps: Size, wanted: RoundLength, longest: RoundLength?) -> Tally {
  length = if longest is some(limit) { min(wanted, limit) } else { wanted }
  Tally { length, longest, rejections: List.filled(gaps, 0.0), climbs: Climbs.new(gaps + 1) }
}

pub fn Tally.gaps(self) -> Size { @rejections.size }

// Every measurement is as it is at the start of a round.
pub spec fn Tally.has_measured_nothing(self) -> Bool {
  @steps == 0
    and @round_trips == 0
    and @rejections.all(total => total == 0.0)
    and identical(@top_rises, Rises.new())
    and identical(@climbs, Climbs.new(@gaps() + 1))
}

// Adds all that one step's report shows. `energies` has each copy's, and `holders` has the copy on
// each rung. This has to come before the step's swaps, while the copies are still where they found
// those energies.
pub fn Tally.record(
  edit self,
  energies: [F64],
  holders: [Size],
  swap_chances: [F64],
  is_top_infinite: Bool,
) {
  require swap_chances.size == @gaps() >= 1
  require energies.size == @gaps() + 1 and holders.size == energies.size
  proved require every copy_id in holders { copy_id < energies.size }
  proved require every chance in swap_chances { 0.0 <= chance <= 1.0 }

  claim @gaps() == (old self).gaps() and @steps == old @steps + 1
  claim @rounds_finished == old @rounds_finished and @round_trips == old @round_trips
  claim @length == old @length and @longest == old @longest
  claim every gap, chance in swap_chances {
    identical(@rejections[gap], (old @rejections)[gap] + (1.0 - chance))
  }

  @climbs.record(energies, holders)
  if is_top_infinite {
    top_gap = @gaps() - 1
    rise = energies[holders[top_gap + 1]] - energies[holders[top_gap]]
    @top_rises.add(rise, 1.0 - swap_chances[top_gap])
  }

  // This counts the chance of a rejection and not whether one happened, and does so for the gaps
  // that had no turn too. The mean is the same, with far less noise.
  for gap, chance in swap_chances {
    proof one_more_step(@rejections[gap], @steps, 1.0 - chance)
    @rejections[gap] += 1.0 - chance
  }

  @steps += 1
}

pub fn Tally.count_round_trip(edit self) {
  claim identical(self, Tally { ..old self, round_trips: old @round_trips + 1 })

  @round_trips += 1
}

// Starts this round again on a ladder with this many gaps, and drops what it had measured.
pub fn Tally.restart(edit self, gaps: Size) {
  self = Tally { ..Tally.new(gaps, @length, @longest), rounds_finished: @rounds_finished }
}

// If the round is over, returns what it measured and starts the next. No total is carried over,
// since the old ones describe rungs that are about to move.
pub inline fn Tally.finish_if_due(edit self, measured: Ladder) -> Round? {
  require measured.size() == @gaps() + 1

  claim @gaps() == (old self).gaps() and @longest == old @longest
  claim (result is not none) == (old @steps >= old @length)
  claim if result is none { identical(self, old self) }
  claim if result is some(round) {
    round.rejection_rates.size == @gaps()
      and @has_measured_nothing()
      and @length == held_to(@longest, 2 * round.steps)
  }

  claim if result is some(round) {
    round.steps == old @steps
      and round.number == old @rounds_finished + 1
      and @rounds_finished == round.number
      and round.round_trips == old @round_trips
      and identical(round.survey.ladder, measured)
      and round.earlier.is_empty()
      and identical(round.survey.top_scale, (old @top_rises).scale())
  }

  claim if result is some(round) {
    every gap, total in old @rejections {
      identical(round.rejection_rates[gap], total / F64(round.steps))
    }
  }

  if @steps < @length { none } else { @finish(measured) }
}

// Every step asks whether the round is over, so that test is inlined, and this is kept out of its
// way. As one function, they make a step of two copies about 6% slower.
fn Tally.finish(edit self, measured: Ladder) -> Round {
  proved require measured.size() == @gaps() + 1 and @steps >= @length

  @rounds_finished += 1
  rates = @rejections.map(total => total / F64(@steps))
  round = Round {
    number: @rounds_finished,
    steps: @steps,
    ignored_gaps: @climbs.gaps_to_ignore(rates, @steps),
    rejection_rates: rates,
    round_trips: @round_trips,
    survey: Survey { ladder: measured, rates, top_scale: @top_rises.scale() },
    earlier: [],
  }

  self = Tally { ..Tally.new(@gaps(), 2 * @steps, @longest), rounds_finished: @rounds_finished }
  round
}

// That many steps, or the longest round if there is one and it has fewer.
pub spec fn held_to(longest: RoundLength?, steps: Int) -> Int {
  if longest is some(limit) and limit < steps { limit } else { steps }
}

// Whether that many numbers from 0 to 1 could add up to this. At 2^53, adding 1 to a float stops
// changing it.
spec fn is_possible_total(total: F64, steps: Int) -> Bool {
  0.0 <= total <= F64(steps.clamp(0, 1 << 53))
}

// Rounding never carries a total past the count of its steps, since that count is a float too.
proof fn one_more_step(total: F64, steps: Size, rejection: F64) {
  require is_possible_total(total, steps) and 0.0 <= rejection <= 1.0

  claim is_possible_total(total + rejection, steps + 1)

  if steps < 1 << 53 {
    rounding_keeps_order(total, rejection, F64(steps))

    // Below 2^53, a float counts exactly.
    prove F64(steps) + 1.0 == F64(steps + 1)
  } else {
    rounding_keeps_order(total, rejection, F64(1 << 53))
    prove total + rejection <= F64(1 << 53)
  }
}

proof fn rounding_keeps_order(total: F64, rejection: F64, limit: F64) {
  require 0.0 <= total <= limit <= 1e16 and 0.0 <= rejection <= 1.0

  claim 0.0 <= total + rejection <= limit + 1.0
}
