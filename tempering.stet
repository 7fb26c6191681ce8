// Runs the ladder of a parallel tempering search. The caller runs the copies of the search, and
// after each stretch of work reports their energies to a Tuner, which decides who swaps.
//
// Copies and rungs are both numbered from 0, and rung 0 is the coldest. A swap trades two copies'
// temperatures, so their states never have to move.

pub module

import ./advice
import ./ladder { Ladder }
import ./metropolis { Contender }
import ./placement { Placement }
import ./rises { Rises }
import ./room
import ./rounds { Tally }
import ./trips { Ends, Trips }

must only panic explicitly

pub type Advice = advice.Advice
pub type LadderError = ladder.LadderError
pub type Origin = placement.Origin
pub type Round = rounds.Round
pub type RoundLength = rounds.RoundLength
pub type Swap = placement.Swap

pub const default_first_round_steps = 16

// Why a report was refused.
pub type ReportError =
  | wrong_energy_count(expected: Int, given: Int)
  | wrong_draw_count(expected: Int, given: Int)
  | energy_is_nan(copy_id: Int)
  | draw_out_of_range(index: Int)

pub ReportError is Shown {
  fn text(self) -> Text {
    match self {
      :wrong_energy_count(expected, given) => "expected {expected} energies, but got {given}"
      :wrong_draw_count(expected, given) => "expected {expected} random numbers, but got {given}"
      :energy_is_nan(copy_id) => "the energy of copy {copy_id} isn't a number"
      :draw_out_of_range(index) => "random number {index} isn't between 0 and 1"
    }
  }
}

// Why the number of copies couldn't be changed. If several apply, it's the first.
pub type ResizeError = frozen | no_finished_round | too_few_copies | too_crowded

pub ResizeError is Shown {
  fn text(self) -> Text {
    match self {
      :frozen => "the tuning is frozen"
      :no_finished_round => "no round has finished yet"
      :too_few_copies => "there have to be at least two copies"
      :too_crowded => "{LadderError.too_crowded}"
    }
  }
}

pub type Tuner {
  ladder: Ladder,
  placement: Placement,
  trips: Trips,
  tally: Tally,
  // How many reports have been accepted.
  pub readonly steps: Size = 0,
  // What the latest finished round measured, or none during the first.
  pub readonly last_round: Round? = none,
  pub readonly is_frozen: Bool = false,
}
  claim @placement.size() == @ladder.size() and @trips.copies() == @ladder.size()
  claim @tally.gaps() == @ladder.size() - 1
  claim if @last_round is some(round) { round.number <= @tally.rounds_finished }

  // The last round ran between the same two ends as the ladder that's in use.
  claim if @last_round is some(round) { round.ran_between_ends_of(@ladder) }

  // A round never runs over.
  claim @tally.steps < @tally.length

  // No round has more steps than the longest, which stays as the user set it.
  claim if @tally.longest is some(longest) and @last_round is some(round) { round.steps <= longest }
  claim every pub method { @tally.longest == old @tally.longest }

  // The two ends never move.
  claim every pub method {
    @temperatures()[0] == (old self).temperatures()[0]
      and @temperatures().last() == (old self).temperatures().last()
  }

  // No copy comes or goes unless the user asks, so no trips are retired either.
  claim every pub method except [resize] {
    @copies() == (old self).copies() and @retired_round_trips() == (old self).retired_round_trips()
  }

  // Freezing is for good, and nothing changes a frozen ladder.
  claim every pub method {
    if old @is_frozen {
      @is_frozen and identical(@temperatures(), (old self).temperatures())
    }
  }

  // Only the user freezes the tuning.
  claim every pub method except [freeze] { @is_frozen == old @is_frozen }

// Starts with the same ratio between each temperature and the next. `hottest` may be infinite.
// Each round has twice the steps of the one before, but never more than `longest_round_steps`.
pub fn Tuner.new(
  coldest: F64,
  hottest: F64,
  copies: Int,
  first_round_steps: RoundLength = default_first_round_steps,
  longest_round_steps: RoundLength? = none,
) -> Tuner fails LadderError {
  claim if succeeds {
    result.copies() == copies
      and result.temperatures()[0] == coldest
      and result.temperatures()[copies - 1] == hottest
  }

  claim if succeeds { result.is_new(first_round_steps, longest_round_steps) }

  Tuner.on(Ladder.geometric(coldest, hottest, copies), first_round_steps, longest_round_steps)
}

// Starts with one copy at each of these temperatures, which go from coldest to hottest. The
// rounds are as in `new`.
pub fn Tuner.from_temperatures(
  temperatures: [F64],
  first_round_steps: RoundLength = default_first_round_steps,
  longest_round_steps: RoundLength? = none,
) -> Tuner fails LadderError {
  claim succeeds == ladder.is_ladder(temperatures)
  claim if succeeds { identical(result.temperatures(), temperatures) }
  claim if succeeds { result.is_new(first_round_steps, longest_round_steps) }

  Tuner.on(Ladder.of(copy temperatures), first_round_steps, longest_round_steps)
}

fn Tuner.on(
  take rungs: Ladder,
  first_round_steps: RoundLength,
  longest_round_steps: RoundLength?,
) -> Tuner {
  Tuner {
    placement: Placement.new(rungs.size()),
    trips: Trips.new(rungs.size()),
    tally: Tally.new(rungs.size() - 1, first_round_steps, longest_round_steps),
    ladder: rungs,
  }
}

// The number of copies, which is also the number of rungs.
pub fn Tuner.copies(self) -> Size { @ladder.size() }

// The temperature of each rung, coldest first.
pub fn Tuner.temperatures(self) -> [F64] {
  claim result.size == @copies() and ladder.is_ladder(result)

  @ladder.temperatures
}

// The temperature that a copy should search at until the next step.
pub fn Tuner.temperature_of(self, copy_id: Int) -> F64 {
  require 0 <= copy_id < @copies()

  claim result == @temperatures()[@rung_of(copy_id)]

  @ladder.temperatures[@rung_of(copy_id)]
}

pub fn Tuner.rung_of(self, copy_id: Int) -> Size {
  require 0 <= copy_id < @copies()

  claim result < @copies() and @copy_at(result) == copy_id

  @placement.rungs[copy_id]
}

pub fn Tuner.copy_at(self, rung: Int) -> Size {
  require 0 <= rung < @copies()

  claim result < @copies()

  @placement.holders[rung]
}

// How many times any copy has gone from the hottest rung to the coldest and back.
pub fn Tuner.round_trips(self) -> Size {
  spec by_running_copies = range_list(0, @copies()).sum(copy_id => @round_trips_of(copy_id))
  claim result == by_running_copies + @retired_round_trips()

  @trips.total
}

// One copy's share of those. A copy that has far fewer than the others is stuck somewhere.
pub fn Tuner.round_trips_of(self, copy_id: Int) -> Size {
  require 0 <= copy_id < @copies()

  claim every history: List<Ends> {
    if @trips.has_counted(history) { result == trips.trips_in(history, copy_id) }
  }

  @trips.made_by(copy_id)
}

// The share that was made by copies that `resize` has since retired.
pub fn Tuner.retired_round_trips(self) -> Size { @trips.retired }

pub fn Tuner.rounds_finished(self) -> Size { @tally.rounds_finished }

// How many random numbers `step` takes. It only changes with the number of copies.
pub fn Tuner.draws_per_step(self) -> Size { @copies() / 2 }

// Takes each copy's energy, in the order of the copies and not of the rungs, and `draws_per_step()`
// fresh uniform random numbers from 0 to 1. Lower energies are better. Makes this step's swaps, and
// returns them. A step that ends a round also respaces the ladder, unless it's frozen, so even a
// copy that didn't swap may have a new temperature.
pub fn Tuner.step(edit self, energies: [F64], draws: [F64]) -> List<Swap> fails ReportError {
  claim succeeds == (old self).is_valid_report(energies, draws)
  claim if fails { identical(self, old self) }
  claim if succeeds { placement.are_the_moves(result, old @placement, @placement) }
  claim if succeeds {
    @steps == old @steps + 1 and every gap in 0..@copies() - 1 {
      result.any(swap => swap.gap == gap) == (old self).should_swap(gap, energies, draws)
    }
  }

  // The same moves, as a caller sees them. No copy ever goes further than the next rung.
  claim if succeeds {
    every swap in result {
      (old self).rung_of(swap.heated) == swap.gap
        and @rung_of(swap.heated) == swap.gap + 1
        and (old self).rung_of(swap.cooled) == swap.gap + 1
        and @rung_of(swap.cooled) == swap.gap
    }
  }

  claim every copy_id in 0..@copies() { -1 <= @rung_of(copy_id) - (old self).rung_of(copy_id) <= 1 }

  // The round trips are right for all that has happened, as they were for a new tuner.
  claim every history: List<Ends> {
    if succeeds and (old @trips).has_counted(history) { @trips.has_counted(history + [@ends()]) }
  }

  // A round ends exactly when it has had all its steps, whether or not the ladder is frozen.
  spec ends_round = old @steps + 1 == (old self).round_end()
  claim if succeeds and ends_round { @is_in_next_round(old self) }
  claim if not ends_round { @is_in_same_round(old self) }

  // A gap's rate is its mean chance of a rejection in that round alone, whoever had the turn.
  claim if succeeds {
    every gap, before in old @tally.rejections {
      total = before + (1.0 - (old self).chance_across(gap, energies))
      if ends_round {
        @last_round is some(round)
          and identical(round.rejection_rates[gap], total / F64(round.steps))
      } else {
        identical(@tally.rejections[gap], total)
      }
    }
  }

  // The top gap's scale comes from that round alone too, whether or not the ladder is frozen.
  claim if succeeds {
    top_rises = (old self).top_rises_after(energies)
    if ends_round {
      @last_round is some(round) and identical(round.survey.top_scale, top_rises.scale())
    } else {
      identical(@tally.top_rises, top_rises)
    }
  }

  // A round remembers only ladders that were run, with what was measured on them, and those
  // don't pile up with the steps.
  claim if succeeds and ends_round {
    @last_round is some(round)
      and if old @last_round is some(previous) {
        round.remembers_only(previous) and round.remembers_few_more_than(previous)
      } else {
        round.earlier.is_empty()
      }
  }

  // Every round's end moves an unfrozen ladder to what that round suggests.
  claim if succeeds and ends_round {
    @last_round is some(round)
      and identical(round.temperatures(), (old self).temperatures())
      and (@is_frozen or @has_followed(round))
  }

  // The temperatures hold still within a round.
  claim if @rounds_finished() == (old self).rounds_finished() {
    identical(@temperatures(), (old self).temperatures())
  }

  @check_report(energies, draws)
  chances = @swap_chances(energies)
  is_top_infinite = not @ladder.hottest().is_finite()
  @tally.record(energies, @placement.holders, chances, is_top_infinite)

  // Settling these before the swaps keeps the proof short.
  prove identical(@tally.top_rises, (old self).top_rises_after(energies))
  prove every gap, chance in chances { identical(chance, (old self).chance_across(gap, energies)) }

  swaps = @placement.swap_across(choose_gaps(chances, draws, @steps))
  holders = @placement.holders
  ended_trip = @trips.observe(coldest: holders[0], hottest: holders[holders.size - 1])
  if ended_trip { @tally.count_round_trip() }
  @steps += 1
  if @tally.finish_if_due(@ladder) is some(measured) {
    round = if @last_round is some(previous) { measured.after(previous) } else { measured }
    if not @is_frozen { @respace(round) }
    @last_round = round
  }

  swaps
}

fn Tuner.respace(edit self, round: Round) {
  proved require round.ran_between_ends_of(@ladder)

  // This is why tuning never runs out of room.
  proof room.has_room_for_own_rungs(@ladder)
  @ladder = round.suggested_ladder(@copies())
}

// Changes the number of copies, and moves to the ladder that the last finished round suggests for
// that many. Returns where each copy's state comes from, in the order of their new numbers. The
// round that's under way starts again. Asking for the number that's running changes nothing.
pub fn Tuner.resize(edit self, copies: Int) -> List<Origin> fails ResizeError {
  claim if old @is_frozen {
    fails :frozen
  } else if old @last_round is not none {
    if copies < 2 {
      fails :too_few_copies
    } else if copies == (old self).copies() or room.has_room_for(old @ladder, copies) {
      succeeds
    } else {
      fails :too_crowded
    }
  } else {
    fails :no_finished_round
  }

  spec changes = copies != (old self).copies()
  claim if fails or not changes { identical(self, old self) }
  claim if succeeds { @copies() == copies and result.size == copies }
  claim if succeeds and not changes {
    every copy_id, origin in result { origin.continues(copy_id) }
  }

  // The ladder is the one that the last round suggests, and the round under way starts again.
  claim identical(@last_round, old @last_round) and @steps == old @steps
  claim if succeeds and changes {
    @last_round is some(round)
      and round.temperatures_for(copies) returns suggested
      and identical(@temperatures(), suggested)
      and @has_restarted_round(old self)
  }

  claim if succeeds { placement.is_handover(result, old @placement, @placement) }
  claim if succeeds {
    if copies < (old self).copies() {
      placement.has_shrunk(result, old @placement, @placement)
    } else {
      placement.has_grown(result, old @placement, @placement)
    }
  }

  // No round trip is added or lost, and each stays with the copy that made it.
  claim @round_trips() == (old self).round_trips()
  claim if succeeds {
    every copy_id, origin in result {
      inherited = if origin.is_new { 0 } else { (old self).round_trips_of(origin.old_copy) }
      @round_trips_of(copy_id) == inherited
    }
  }

  // So the round trips are still right for all that has happened, and so are those under way.
  claim every history: List<Ends> {
    if succeeds and changes and (old @trips).has_counted(history) {
      @trips.has_counted(trips.renumbered(history, result))
    }
  }

  if @is_frozen { fail :frozen }
  round = @last_round else fail :no_finished_round
  if copies < 2 { fail :too_few_copies }

  // Growing by none leaves each copy to continue itself.
  running = @copies()
  if copies == running { return @placement.grow(copies) }
  if not room.is_enough(@ladder, copies) { fail :too_crowded }

  suggested = round.suggested_ladder(copies)
  origins = if copies < running { @placement.shrink(copies) } else { @placement.grow(copies) }
  @trips.hand_over(origins)
  @tally.restart(gaps: copies - 1)
  @ladder = suggested
  origins
}

// Keeps the temperatures as they are from now on. Swaps, round trips and the measuring of rounds
// all carry on. Freeze before you collect samples, since moving rungs would bias them.
pub fn Tuner.freeze(edit self) {
  claim identical(self, Tuner { ..old self, is_frozen: true })

  @is_frozen = true
}

fn Tuner.check_report(self, energies: [F64], draws: [F64]) fails ReportError {
  if energies.size != @copies() { fail :wrong_energy_count(@copies(), energies.size) }
  if draws.size != @draws_per_step() { fail :wrong_draw_count(@draws_per_step(), draws.size) }
  if energies.find_where(energy => energy.is_nan()) is some(at) { fail :energy_is_nan(at) }
  if draws.find_where(draw => not (0.0 <= draw <= 1.0)) is some(at) { fail :draw_out_of_range(at) }
}

// Returns the chance of a swap across each gap.
fn Tuner.swap_chances(self, energies: [F64]) -> List<F64> {
  proved require energies.size == @copies()

  chances = List.filled_by(@copies() - 1, gap => {
    metropolis.swap_chance(@contender(gap, energies), @contender(gap + 1, energies))
  })

  // The prover can't follow `exp`, so the proofs about rejection rates start from this check.
  // Inside the loop above, it would make a step take over 50% longer.
  if not chances.all(chance => 0.0 <= chance <= 1.0) { panic("a chance is from 0 to 1") }
  chances
}

fn Tuner.contender(self, rung: Int, energies: [F64]) -> Contender {
  proved require 0 <= rung < @copies() and energies.size == @copies()

  Contender { temperature: @ladder.temperatures[rung], energy: energies[@copy_at(rung)] }
}

// Even gaps take their turn on even steps, and odd gaps on odd ones. Don't pick them at random:
// with strict turns, a copy keeps going the same way until it's rejected, and so it crosses the
// ladder far sooner than by a random walk.
fn choose_gaps(chances: [F64], draws: [F64], step: Size) -> List<Bool> {
  proved require draws.size == (chances.size + 1) / 2

  List.filled_by(chances.size, gap => {
    gap % 2 == step % 2 and metropolis.is_accepted(chances[gap], draws[gap / 2])
  })
}

// Each copy holds exactly one rung, and each rung has exactly one copy.
pub proof fn copies_and_rungs_pair_up(tuner: Tuner) {
  claim every copy_id in 0..tuner.copies() { tuner.copy_at(tuner.rung_of(copy_id)) == copy_id }
  claim every rung in 0..tuner.copies() { tuner.rung_of(tuner.copy_at(rung)) == rung }
}

// What's been measured, in this round or any other, never decides a swap except through the ladder.
pub proof fn measurements_decide_no_swap(a: Tuner, b: Tuner, energies: [F64], draws: [F64]) {
  require identical(a.ladder, b.ladder) and identical(a.placement, b.placement)
  require a.steps == b.steps and a.is_valid_report(energies, draws)

  claim every gap in 0..a.copies() - 1 {
    a.should_swap(gap, energies, draws) == b.should_swap(gap, energies, draws)
  }
}

// The claims above are written in terms of these definitions.

spec fn Tuner.is_new(self, first_round_steps: Int, longest_round_steps: RoundLength?) -> Bool {
  not @is_frozen
    and @steps == 0
    and @rounds_finished() == 0
    and @last_round is none
    and @trips.has_counted([@ends()])
    and @retired_round_trips() == 0
    and @round_trips() == 0
    and @tally.has_measured_nothing()
    and @tally.longest == longest_round_steps
    and @round_end() == rounds.held_to(longest_round_steps, first_round_steps)
    and every copy_id in 0..@copies() { @rung_of(copy_id) == copy_id }
}

// How many steps had been taken when this round began, and how many will have been when it ends.
spec fn Tuner.round_start(self) -> Int { @steps - @tally.steps }
spec fn Tuner.round_end(self) -> Int { @round_start() + @tally.length }

spec fn Tuner.trips_before_round(self) -> Int { @round_trips() - @tally.round_trips }

spec fn Tuner.ends(self) -> Ends {
  Ends { coldest: @copy_at(0), hottest: @copy_at(@copies() - 1) }
}

spec fn Tuner.is_in_same_round(self, before: Tuner) -> Bool {
  @rounds_finished() == before.rounds_finished()
    and identical(@last_round, before.last_round)
    and @round_start() == before.round_start()
    and @round_end() == before.round_end()
    and @trips_before_round() == before.trips_before_round()
}

// The round that was under way is now the last one, and one that's twice as long has just begun,
// or the longest if that's shorter.
spec fn Tuner.is_in_next_round(self, before: Tuner) -> Bool {
  round = @last_round else return false
  @rounds_finished() == before.rounds_finished() + 1
    and round.number == @rounds_finished()
    and round.steps == @steps - before.round_start()
    and round.round_trips == @round_trips() - before.trips_before_round()
    and @round_end() == @steps + rounds.held_to(before.tally.longest, 2 * round.steps)
    and @tally.has_measured_nothing()
}

// The same round is under way, but it has all of its steps to go, and has measured nothing.
spec fn Tuner.has_restarted_round(self, before: Tuner) -> Bool {
  @rounds_finished() == before.rounds_finished()
    and @round_end() == @steps + before.round_end() - before.round_start()
    and @tally.has_measured_nothing()
}

// The round suggests a ladder for these copies, and that's the one in use.
spec fn Tuner.has_followed(self, round: Round) -> Bool {
  round.temperatures_for(@copies()) returns suggested and identical(@temperatures(), suggested)
}

spec fn Tuner.is_valid_report(self, energies: [F64], draws: [F64]) -> Bool {
  energies.size == @copies()
    and draws.size == @copies() / 2
    and energies.all(energy => not energy.is_nan())
    and draws.all(draw => 0.0 <= draw <= 1.0)
}

// It's this gap's turn, and the Metropolis rule accepts the two copies that are on either side.
spec fn Tuner.should_swap(self, gap: Int, energies: [F64], draws: [F64]) -> Bool {
  require 0 <= gap < @copies() - 1 and @is_valid_report(energies, draws)

  (gap + @steps) % 2 == 0 and metropolis.is_accepted(@chance_across(gap, energies), draws[gap / 2])
}

spec fn Tuner.chance_across(self, gap: Int, energies: [F64]) -> F64 {
  require 0 <= gap < @copies() - 1 and energies.size == @copies()

  cold = Contender { temperature: @temperatures()[gap], energy: energies[@copy_at(gap)] }
  hot = Contender { temperature: @temperatures()[gap + 1], energy: energies[@copy_at(gap + 1)] }
  metropolis.swap_chance(cold, hot)
}

// Below an infinite rung, each step's rise is weighted by the chance that its swap is rejected.
spec fn Tuner.top_rises_after(self, energies: [F64]) -> Rises {
  require energies.size == @copies()

  top = @copies() - 1
  if @temperatures()[top].is_finite() { return @tally.top_rises }

  rise = energies[@copy_at(top)] - energies[@copy_at(top - 1)]
  @tally.top_rises.after(rise, 1.0 - @chance_across(top - 1, energies))
}
