# tempering
Spaces the temperatures of parallel random searches from their observed swap rates, closing the gaps that stop states from traveling between hot and cold.

Parallel tempering runs copies of a random search at several temperatures and swaps neighbors, so that bold exploration can feed careful refinement. You run the copies, report their energies and supply random numbers. This package decides the swaps, counts round trips, respaces the ladder until every gap rejects about as many swaps as every other, and advises how many copies to run. It uses no clock, files or randomness of its own.

## Using it
Add this folder to your project with `stet add DIR local/tempering`. This program samples a double well whose barrier a cold copy would never cross alone:

```stet
import random
import local/tempering { Tuner }

fn energy(x: F64) -> F64 { 20.0 * (x * x - 1.0).powi(2) }

fn main() {
  var tuner = Tuner.new(coldest: 0.1, hottest: 50.0, copies: 5)
  var rng = random.new(1), states = List.filled(tuner.copies(), 1.0)
  var samples = List<F64>()

  while samples.size < 100_000 {
    // Run each copy for a while at the temperature that it has now.
    for copy_id in 0..tuner.copies() {
      proposal = states[copy_id] + 0.3 * rng.normal()
      gain = energy(states[copy_id]) - energy(proposal)
      if rng.float() < (gain / tuner.temperature_of(copy_id)).exp() { states[copy_id] = proposal }
    }

    // Report the energies. Swaps trade temperatures, so the states stay where they are.
    draws = List.filled_by(tuner.draws_per_step(), _ => rng.float())
    _ = tuner.step(states.map(energy), draws)

    // Only collect samples once the ladder has stopped moving.
    if tuner.rounds_finished() == 10 { tuner.freeze() }
    if tuner.is_frozen { samples.push(states[tuner.copy_at(0)]) }
  }

  Console.print("{samples.count(x => x < 0.0) / 1000}% of the cold samples are in the left well")
  Console.print("{tuner.round_trips()} round trips")
  if tuner.last_round is some(round) { Console.print("worth running: {round.advice()}") }
}
```

Copies and rungs are numbered from 0, and rung 0 is the coldest. Lower energies are better, so negate a score that you maximize. An energy may be infinite, for a forbidden state, and so may the hottest temperature.

| On a `Tuner` | What it does |
|-|-|
| `new(coldest, hottest, copies)` | Starts with equal ratios between the rungs. |
| `from_temperatures(list)` | Starts from your own ladder, such as one that an earlier run tuned. |
| `step(energies, draws)` | Takes each copy's energy and `draws_per_step()` uniform numbers from 0 to 1. Makes the swaps, and returns them. |
| `temperature_of(copy_id)` | Where a copy should search now. Ask after every step, since respacing changes it too. |
| `temperatures()`, `rung_of(copy_id)`, `copy_at(rung)` | The ladder, and who's where. |
| `round_trips()`, `round_trips_of(copy_id)`, `retired_round_trips()` | Trips from the hottest rung to the coldest and back. The total is the copies' counts plus those of retired copies. |
| `rounds_finished()`, `last_round` | How far tuning has come, and what the latest round measured. |
| `resize(copies)` | [Changes the number of copies](#changing-the-number-of-copies), and returns where each one's state comes from. |
| `freeze()` | Stops respacing and resizing for good. Swaps and measuring carry on. |

The first round has 16 steps, or the `first_round_steps` that you pass to either constructor, and each later one is twice as long, unless you [set a longest round](#setting-a-longest-round). The ladder is respaced as each ends, by that round's rates and by where earlier rounds found the rejections. It's tuned once a round's `rejection_rates` are about equal, which typically takes 6 to 10 rounds. That goes for an infinite hottest temperature too, since the tuner finds the scale of your energies from your reports. A slow search can take a few rounds more, since its rates only settle once its copies have caught up with their temperatures, and so can [a huge penalty or a sharp phase change](#a-narrow-band-of-rejections). An end may be many powers of ten colder or hotter than it needs to be, such as 1e-9 for ["about zero"](#a-coldest-temperature-of-about-zero), which can cost a real search a few rounds too. The ladder moves after a round is measured, so look at the rates once more after you freeze.

| On a `Round` | What it gives |
|-|-|
| `number`, `steps`, `temperatures()` | Which round it was, and the ladder that it ran on. |
| `rejection_rates`, `round_trips` | What it measured. |
| `advice()` | `:about(n)` copies, at which each gap would reject half of its swaps. That gives close to the most round trips for each copy. It's `:at_least(n)` if some gap was too wide to measure: tune for longer, or if the rates are already even, run `n` copies and ask again. Neither helps with [a top gap that can't be closed](#a-top-gap-that-cant-be-closed). |
| `temperatures_for(copies)` | A tuned ladder of any size, which is the one that `resize` moves to, or tuning does for the round's own number of copies. You can also pass it to `Tuner.from_temperatures`. A round that you keep always gives the same answer. |

A step's time is linear in the copies, at 10 to 20 ns each, measured with 32 copies up to a million. The step that ends a round takes about 200 ns more for each copy in each round that's remembered, and the tuner keeps two numbers for each of those. A `resize` takes about as long as that step, plus some 200 ns for each copy that you ask for. The method is that of Syed, Bouchard-Côté, Deligiannidis and Doucet, "Non-reversible parallel tempering" (2022), apart from the use of earlier rounds.

demo/main.stet searches for a short tour of 25 towns, and prints how a badly guessed ladder evens out. Build it with `stet build demo/main.stet -o tmp/demo`, and run `tmp/demo`.

## Setting a longest round
Rounds that go on doubling leave `last_round` staler the longer you run. For a fresh one every so many steps, pass `longest_round_steps` to either constructor:

```stet
var tuner = Tuner.new(coldest: 0.1, hottest: 50.0, copies: 5, longest_round_steps: 4096)
```

Any round that would be longer, even the first, has that many steps instead. That holds whether or not the tuning is frozen, and after a `resize`. Such a round has its own number, rates, round trips, advice and suggestions, and its end respaces the ladder unless that's frozen. Until a round is first cut short, every answer is as it would have been without the setting.

**Shorter rounds give noisier rates, and so a noisier ladder.** Each round's rates come from that round alone, so once rounds stop growing, tuning for longer makes the ladder no more precise. With 8 copies and independent energies, the highest and lowest rates of a tuned ladder were about 0.16 apart in rounds of 64 steps, 0.06 in rounds of 512 and 0.03 in rounds of 2,048. A slow search's energies aren't independent, so expect more noise from it. A few thousand steps is a good start.

You can run for as long as you like, since the tuner's memory and the time of a round's end stop growing. Once rounds are cut short, it keeps to 32 earlier ones, and chooses them so as to keep track of [a narrow band](#a-narrow-band-of-rejections). A round's end then takes up to about 15 µs for each copy, as long as a thousand steps do, or about 1 µs once the tuning is frozen.

## Changing the number of copies
Between any two steps, `resize(n)` goes to `n` copies, on the ladder that the last finished round suggests. The tuner keeps its round trips and all that tuning has learned. It never acts on its advice unless you ask. This program starts with 4 copies of a search in 30 dimensions, follows the advice for eight rounds, and then freezes:

```stet
import random { Rng }
import local/tempering { Tuner }

// One copy of the search, in a bowl.
type Walker { point: List<F64>, rng: Rng }

fn Walker.energy(self) -> F64 { @point.sum(x => 0.5 * x * x) }

fn Walker.search(edit self, temperature: F64) {
  for edit x in @point {
    proposal = x + 2.0 * temperature.sqrt() * @rng.normal()
    if @rng.float() < (0.5 * (x * x - proposal * proposal) / temperature).exp() { x = proposal }
  }
}

fn run_round(edit tuner: Tuner, edit walkers: List<Walker>, edit rng: Rng) {
  goal = tuner.rounds_finished() + 1
  while tuner.rounds_finished() < goal {
    for copy_id in 0..tuner.copies() { walkers[copy_id].search(tuner.temperature_of(copy_id)) }
    draws = List.filled_by(tuner.draws_per_step(), _ => rng.float())
    _ = tuner.step(walkers.map(walker => walker.energy()), draws)
  }
}

fn main() {
  var tuner = Tuner.new(coldest: 1.0, hottest: 100.0, copies: 4), rng = random.new(1)
  var walkers = List.filled_by(tuner.copies(), _ => {
    Walker { point: List.filled(30, 0.0), rng: random.new(rng.next()) }
  })

  for _ in 0..8 {
    run_round(edit tuner, edit walkers, edit rng)
    round = tuner.last_round else panic("a round has just finished")
    origins = tuner.resize(round.advice().copies())

    // Rearrange the states. A new copy takes an old one's point, but not its random numbers.
    walkers = origins.map(origin => {
      var walker = copy walkers[origin.old_copy]
      if origin.is_new { walker.rng = random.new(rng.next()) }
      walker
    })
  }

  // Tune the last ladder for one more round, and only then freeze it.
  run_round(edit tuner, edit walkers, edit rng)
  tuner.freeze()

  run_round(edit tuner, edit walkers, edit rng)
  Console.print("{tuner.copies()} copies, {tuner.round_trips()} round trips")
  if tuner.last_round is some(round) {
    Console.print("rejected: {round.rejection_rates.map(rate => rate.to_fixed(2)).join(" ")}")
  }
}
```

`resize` returns an `Origin` for each copy, in the order of their new numbers. The copy takes the state of `old_copy`, and continues that copy unless it `is_new`. Growing keeps the old copies' numbers, and starts each new one from the nearest old copy below it. Shrinking retires some copies, and renumbers the others.

- **New copies need their own random numbers.** If a state holds a generator, seed a new copy's afresh. Otherwise it shadows the copy that it came from, and the two aren't independent.
- **Run one more round before you freeze.** The new ladder hasn't been measured yet, and the new copies have to warm up to their temperatures.
- **It's cheapest to ask as a round ends.** The round under way starts again with its full length, and drops what it had measured. Trips that had ended in it count toward the total, but toward no round.

It fails with the first of these that applies, and then changes nothing: `:frozen`, `:no_finished_round`, `:too_few_copies` for under 2, or `:too_crowded` if there aren't that many floats from the coldest temperature to the hottest. Nothing that you report can cause that. Asking for the number that you already run is never too crowded. It changes nothing, and each copy continues itself.

## A top gap that can't be closed
A forbidden state never moves down to take the place of an allowed one. So if nine in ten of the states at an infinite hottest temperature are forbidden, the top gap rejects at least 90% of its swaps wherever the rungs are. You can recognize such a gap by comparing a few rounds:
- The last of the `rejection_rates` levels off above the others, at about the share of forbidden states.
- The second-hottest temperature climbs in every round, up to the largest float, and that rate doesn't fall.
- The gap just below the top one rejects less than the rest, often next to nothing.

Tuning for longer won't help, and nor will more copies, though the advice stays `:at_least` if that rate is over 75%. The other gaps are still tuned however long you run, you can still change the number of copies, and the allowed states still make round trips, so freeze once the other rates have settled. For more trips, keep the hottest copy out of forbidden states, as your search does at a finite temperature.

Under a finite hottest temperature, a copy that's stuck in a forbidden state rises to the top and stays there. The top gap then rejects everything, there are no round trips, and the rungs below it crowd upward. They can end up on neighboring floats. Tuning recovers once you put that copy in an allowed state, however many copies were stuck and for however long, and usually within six rounds. If you run so few copies that gaps reject over 75% anyway, the place where they were stuck can pass for a narrow band for tens of rounds, or rarely over a hundred. Follow the advice, or start a new tuner.

## A coldest temperature of about zero
Far enough down, the copies of a real search stop moving, each in a local minimum of its own. The gaps between them reject nearly everything, and more rungs wouldn't open them. So the tuner counts how often the energy on each rung climbs. A gap is stalled if it rejects over 75% and its hotter rung climbs in fewer than 1 step of 100, while some rung above that is livelier. If two or more are stalled, the rungs leave every gap below the hottest of them. NOTES.md has the exact rule.

The demo's search on 100 towns, with 46 copies from 1e-9, has about 3 rungs below 0.001 in round 12, and is advised to run about 49 copies. From 0.001 that's 47. Its round trips come about two rounds later, and a gap or two at the cold end can reject over 75% until then. The rates and the advice still count the stalled gaps, so the advice is too high in the first several rounds.

That rule isn't always right:
- **It can miss a stall.** It does if your cold copies' energies go on jittering, as they do if your moves shrink with the temperature or your energies are noisy, and in rounds of under 32 steps. It can also be too late if the ladder starts with only one rung that's warm enough to move, as with 16 copies and an end that's 70 powers of ten too cold. You'll see many cold gaps that reject over 75% round after round, and no round trips. Don't follow the advice then. Raise the coldest temperature to about a tenth of the smallest change in energy that matters to you.
- **It can see a stall where there's none.** That happens if your copies rarely move between reports at temperatures that matter, or if the energy is constant between several narrow bands. Those gaps are then closed from the hottest down, which took up to four rounds more in trials. With too few copies to get them under 75%, the coldest gap stays wider than the rest. Make more moves between reports, or run more copies.

## A narrow band of rejections
With a huge penalty or a sharp phase change, many rejections come from one narrow band of temperatures, and a gap that spans it rejects everything. No report shows where in that gap the band is, so the tuner closes in on it round by round, and a narrower band takes more rounds. Until then, round trips are few or none, and the advice is `:at_least`.

This is the round from which no gap rejected over 75% any more, for at least 95 seeds of 100. The energies were independent, and the first round had the usual 16 steps.

| A phase change, on a ladder from 0.6 to 20, whose width as a share of its temperature is | 8 copies, as advised | 16 copies | 24 copies |
|-|-|-|-|
| 1 in 1,000 | 10 | 5 or sooner | 5 or sooner |
| 1 in 10,000 | 12 | 6 | 5 or sooner |
| 1 in 100,000 | 15 | 8 | 6 |
| 1 in 1,000,000 | over 15 | 9 | 7 |

| A penalty of 1e9, on a ladder from 0.1 up to | 8 copies | 10 copies, as advised | 16 copies |
|-|-|-|-|
| 1e11 | 6 | 5 or sooner | 5 or sooner |
| infinity | 9 | 8 | 6 |

So with the advised copies, the limit in 12 rounds is a band of about 1 in 10,000. Each further factor of ten takes about three more rounds, which is eight times the steps. Beyond that limit, it's cheaper to tune with two or three times the copies. Once their advice is `:about(n)`, run one more round, `resize` to its advice, and tune some more before you freeze. From 24 copies, no gap rejected over 75% in the next three rounds for 97 seeds of 100, even at a band of 1 in 100,000,000. Shrinking a round sooner did that for 81. If you know where the band is, put rungs there with `from_temperatures`.

With few copies, a late round is now and then uneven again, in one or two runs of a hundred, and the next ones mend it. So look at the rates once more after you freeze.

You may change the search while it's tuning. Rounds that a later one contradicts are forgotten, and the ladder is usually even again in the third round after a penalty is dropped. A band that moves has to be found again, which usually takes a round or two more than it would from a fresh start, and sometimes several. Unless you set a longest round, rounds are long by then, so a new tuner is quicker.

The tuner doesn't keep up with a narrow band that drifts all the time, as it may if you raise a penalty gradually. When one moved by its own width each round, about half or more of the rounds had a gap that rejected over 75%. The gap closes again once the band stops.

## What's proved
These rules hold for every call that returns, so they don't rule out [the panics below](#whats-checked-at-run-time). They also leave out two things:
- **It isn't proved that tuning improves the ladder, or moves it at all.** Where a suggestion puts the rungs is only tested, and so is finding where a search has stalled.
- **The formula for a swap's chance is only tested,** except that the chance is 1 if the hotter copy's energy is no higher. The rules on swaps and rates take that chance as given.

**The ladder**
- The temperatures are always positive and strictly ordered. A starting ladder is checked for that, and refused if it isn't.
- The coldest and hottest temperatures are the ones that you gave, and never move.
- A new tuner isn't frozen, and only `freeze()` freezes it. Then it stays frozen, and no call changes the ladder.
- Until then, each round's end moves the ladder to what that round's `temperatures_for` suggests. The only other thing that moves it is a `resize`.

**Steps and swaps**
- Every copy holds exactly one rung, and every rung has exactly one copy.
- In a step, a copy joins at most one swap, with its neighbor. The swaps that are returned are exactly the moves that were made.
- Even and odd gaps take turns. On its turn, a gap swaps exactly when its random number is below its chance, or that chance is 1.
- What earlier rounds measured never decides a swap, except through the temperatures.
- A report is refused exactly when it has the wrong number of energies or draws, a NaN, or a draw outside 0 to 1. A refused report changes nothing.

**Rounds and what they measure**
- The first round has the steps that you asked for, and each later one has twice as many as the one before. Any round that would pass the longest that you set has that many steps instead. That holds frozen or not.
- A gap's rejection rate is its mean chance of a rejection in that round alone, apart from rounding. It's always from 0 to 1, because every step checks that each chance is.
- A copy's count of round trips is how often it has gone from the hottest rung to the coldest and back. The total is the sum of those counts and the retired ones. A round counts the trips that ended since it began, or since a `resize` restarted it.
- If the hottest temperature is infinite, each round measures the scale of your energies afresh, and leaves forbidden states out. The formula for that scale is only tested.

**Advice and suggestions**
- A round's advice depends only on that round. It's for at least 2 copies, and for fewer than twice as many as were run. It's `:at_least` exactly when some rate is over 75%. The count itself is only tested.
- A round suggests a ladder for any number of copies from 2 up to the number of floats from one end to the other, or 2^56 if that's fewer, whatever was reported. There are always enough for the copies that it ran.
- A round's suggestions depend only on that round and on the earlier ones that it remembers. Those are remembered unchanged and in order, and none is skipped until rounds are held to the longest.
- Once rounds are held to the longest, the number that are remembered doesn't grow past 32. Which ones are forgotten, and when, is only tested.

**Changing the number of copies**
- Only `resize` changes the number of copies, or retires any round trips.
- A `resize` to another number moves the ladder to what the last round suggests for that number. The round under way starts again, with its full length and nothing measured. `last_round` and the count of steps stay as they are.
- No copy is continued twice, growing loses none, and those that continue keep their order on the ladder. The coldest and hottest copies stay on their ends. Each copy's rung, number and origin follow the rules in NOTES.md.
- No round trip is added or lost. A copy that continues keeps its count and its place in its trip, and a new one has neither.
- A `resize` is refused exactly when the tuning is frozen, no round has finished, the number is under 2, or it isn't the number that's running and is past that limit on a round's suggestions. The failure names the first of those that applies. A refusal changes nothing, and nor does asking for the number that's running.

## What's only tested
- Swaps don't bias the search. That's checked by detailed balance, and by comparing each rung's samples with its exact distribution, in a slow search of a double well too.
- A swap's chance is from 0 to 1, for any energies. The prover can't follow `exp` or `pow`.
- `Tuner.new` starts with equal ratios, and accepts proper ends. It can fail with `:too_crowded` if rungs would be within a few floats of each other, or past the largest float.
- After a first round with no stalled gaps, each new rung has its share of the rejections below it, as worked out separately from the reports. After a later one, it's in the gap where that share falls. A round with no rejections leaves the ladder exactly as it is.
- Respacing evens out the rejections, on landscapes whose best ladder is known and on one with a moderate phase change.
- With about the advised copies, the gap at a huge penalty or a sharp phase change is closed by round 10 or 12, for at least 18 seeds of 20. On drawn searches with no noise, it stays closed.
- Old measurements give way to new ones: the ladder evens out once a band is gone, and finds one that has moved.
- On a landscape that goes quiet at both ends, with about the advised number of copies, the ladder is even by round 8 if its ends are up to 30 powers of ten too far out. With ends up to 300 out, a ladder that's even in round 7 is still even in round 8, and one from 1e-300 to 1e300 is even by round 10.
- A search for a short tour from 1e-9 leaves few rungs below 0.001 by round 8, and so do drawn rugged searches from up to 30 powers of ten too cold. slow/about_zero.stet checks the tour of 100 towns, following the advice too, and is run by hand.
- A ladder of 8 copies is good again in the 12th round after seven were stuck for any of 1 to 150 rounds. After drawn spells of stuck copies, penalties and resizes, it evens out within 300 rounds, even with 3 copies.
- A search that takes one small move between reports ends up near the same ladder as one with independent energies. It does so from a good start or a bad one, and after a copy has been stuck for eight rounds.
- An infinite hottest temperature tunes about as quickly as a well-chosen finite one, on posteriors of many widths and in many units, and so do the temperatures that a round suggests. That comparison uses independent energies.
- A top gap that can't be closed shows the signs above, and states still make round trips. The other gaps still follow a search that changes after 2,500 rounds of it.
- The advice settles on the same count from too few copies or too many, and beats half or twice that count.
- Tuning carries on well after a `resize`. Following the advice in 200 dimensions goes from 4 copies to an even ladder of about 49 in eight rounds. The gap at a huge penalty stays closed after shrinking from 24 copies to 10, for at least 19 seeds of 20.
- A longest round changes no answer until a round is first cut short.
- Rounds of at most 256 steps even out a badly guessed ladder by round 12, and rounds of at most 512 close the gap at a huge penalty, for at least 19 seeds of 20. With 8 copies, that gap is still closed in rounds 21 to 150. The ladder recovers from a copy that was stuck for 2,000 rounds.

## What's checked at run time
- A copy or a rung that doesn't exist, or a first or longest round of under 1 step, panics.
- A step panics if a swap's chance isn't from 0 to 1, and `advice()` does if the rates add up to more than they could. A round's end or a suggestion panics if merging the rungs of several rounds leaves them out of order. So does a round's end that finds no earlier round to forget among more than 32. Any of those would be a bug in this package.
