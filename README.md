# tempering
This package chooses the temperatures for parallel tempering, which runs several copies of a random search at different temperatures and swaps neighbors, so that bold exploration can feed careful refinement. That fails when two temperatures are too far apart, because no state gets across the gap between them.

You run the copies, report their energies and supply random numbers. The package decides the swaps, moves the temperatures until every gap rejects about as many swaps as every other, and advises how many copies to run. It uses no clock, files or randomness of its own. Its method is that of Syed, Bouchard-Côté, Deligiannidis and Doucet, "Non-reversible parallel tempering" (2022), apart from the use of earlier rounds.

## Tuning a search
Make a project with `stet new wells tool empty`, and in its folder run `stet add DIR local/tempering`, where DIR is this package's folder. Then save this program as src/main.stet. It samples a double well whose barrier a cold copy would never cross alone.

```stet
import random
import local/tempering { Tuner }

fn energy(x: F64) -> F64 { 20.0 * (x * x - 1.0).powi(2) }

fn main() {
  var tuner = Tuner.new(coldest: 0.1, hottest: 50.0, copies: 5)
  var rng = random.new(1), states = List.filled(tuner.copies(), 1.0)
  var samples = List<F64>()

  while samples.size < 100_000 {
    // Run each copy for a while at the temperature that it has now.
    for copy_id in 0..tuner.copies() {
      proposal = states[copy_id] + 0.3 * rng.normal()
      gain = energy(states[copy_id]) - energy(proposal)
      if rng.float() < (gain / tuner.temperature_of(copy_id)).exp() { states[copy_id] = proposal }
    }

    // Report the energies. Swaps trade temperatures, so the states stay where they are.
    draws = List.filled_by(tuner.draws_per_step(), _ => rng.float())
    _ = tuner.step(states.map(energy), draws)

    // Only collect samples once the ladder has stopped moving.
    if tuner.rounds_finished() == 10 { tuner.freeze() }
    if tuner.is_frozen { samples.push(states[tuner.copy_at(0)]) }
  }

  Console.print("{samples.count(x => x < 0.0) / 1000}% of the cold samples are in the left well")
  Console.print("{tuner.round_trips()} round trips")
  if tuner.last_round is some(round) { Console.print("worth running: {round.advice()}") }
}
```

`stet run` prints:

```text
52% of the cold samples are in the left well
10080 round trips
worth running: about 5 copies
```

The temperatures make a *ladder*, and each copy holds one *rung* of it. Copies and rungs are numbered from 0, and rung 0 is the coldest. A *round trip* is a copy's journey from the hottest rung to the coldest and back, and more of them are better.

Lower energies are better too, so negate a score that you maximize. An energy may be infinite, for a forbidden state. The hottest temperature may also be infinite, and either end may be many powers of ten further out than it needs to be.

The tuner measures in *rounds*, and respaces the ladder as each one ends. The first has 16 steps, and each later one is twice as long. The ladder is tuned once a round's `rejection_rates` are about equal, which typically takes 6 to 10 rounds, or a few more for a slow search or a far end. Then freeze it, and look at the rates once more, since the ladder moves after a round is measured. If they aren't even, see [the troubles](#troubles).

For a larger example, run `stet run demo/main.stet` in this folder. It searches for a short tour of 25 towns, and prints how a badly guessed ladder evens out.

## The calls
| On a `Tuner` | What it does |
|-|-|
| `new(coldest, hottest, copies)` | Starts with equal ratios between the rungs. It can fail with `:too_crowded` if they would be within a few floats of each other, or past the largest float. |
| `from_temperatures(list)` | Starts from your own ladder, such as one that an earlier run tuned. |
| `step(energies, draws)` | Takes each copy's energy and `draws_per_step()` uniform numbers from 0 to 1. Makes the swaps, and returns them. |
| `temperature_of(copy_id)` | Says where a copy should search now. Ask after every step, since respacing changes it too. |
| `temperatures()`, `rung_of(copy_id)`, `copy_at(rung)` | Give the ladder, and who's where. |
| `round_trips()`, `round_trips_of(copy_id)`, `retired_round_trips()` | Count the trips of all copies, of one, and of those that `resize` retired. |
| `rounds_finished()`, `last_round` | Say how far tuning has come, and what the latest round measured. |
| `resize(copies)` | Changes the number of copies, and returns where each one's state comes from. |
| `freeze()` | Stops respacing and resizing for good. Swaps and rounds carry on. |

| On a `Round` | What it does |
|-|-|
| `number`, `steps`, `temperatures()` | Say which round it was, and what ladder it ran on. |
| `rejection_rates`, `round_trips` | Give what it measured. |
| `advice()` | Returns `:about(n)` copies, at which each gap would reject half of its swaps. That gives close to the most round trips for each copy. It's `:at_least(n)` if some gap rejected over 75%, and so was too wide to measure. |
| `temperatures_for(copies)` | Suggests a tuned ladder of any size, which you can pass to `from_temperatures`. A round that you keep always gives the same answer. |

### The length of the rounds
Both constructors take `first_round_steps` and `longest_round_steps`. Set the second if you want a fresh `last_round` every so many steps in a long run. A round that's held to the longest is a round like any other.

Shorter rounds give noisier rates, and once rounds stop growing, tuning for longer makes the ladder no more precise. A longest round of a few thousand steps is a good start, and a slow search may need more.

### Changing the number of copies
The tuner never acts on its advice unless you ask. Between any two steps, `resize(n)` goes to `n` copies, and keeps the round trips and all that tuning has learned. To follow the advice for eight rounds, add this after the call of `step` in the program above:

```stet
if tuner.last_round is some(round) and round.number <= 8 {
  origins = tuner.resize(round.advice().copies())
  states = origins.map(origin => states[origin.old_copy])
}
```

There's an `Origin` for each copy, in the order of their new numbers. The copy takes the state of `old_copy`, and continues that copy unless it `is_new`. Growing keeps the old copies' numbers, while shrinking retires some copies and renumbers the others. NOTES.md has the exact rules.

- If a state holds a random generator, seed a new copy's afresh. Otherwise it shadows the copy that it came from.
- Run one more round before you freeze, since the new ladder hasn't been measured and the new copies have to warm up.
- It's cheapest to ask as a round ends, because the round under way starts again and drops what it had measured. Trips that had ended in it count toward the total, but toward no round.

A request fails with the first of these that applies: `:frozen`, `:no_finished_round`, `:too_few_copies` for under 2, or `:too_crowded` for more than there are floats from one end to the other, or more than 2^56. The number that's already running is never too crowded, and asking for it changes nothing.

### Time and memory
A step takes 10 to 20 ns for each copy, measured with 32 copies up to a million.

The tuner remembers earlier rounds, and keeps two numbers for each rung of each. Once rounds are held to the longest, it keeps to 32 of them, so its memory and its time stop growing however long you run.

The time of a round's end depends on how many rounds are remembered and on how many copies *they* ran, and not just on how many you run now. With 32 rounds of the same number of copies, it's about 15 to 20 µs for each copy. After a large shrink, the larger rounds can be remembered for a long time. With a sharp phase change, it was still 80 to 150 µs for each copy 2,000 rounds after going from 1,000 copies to 8. Once the tuning is frozen, it's over ten times quicker. A `resize` takes about as long as an unfrozen round's end, plus some 200 ns for each copy that you ask for.

## What's proved
These rules hold for every call that returns, so they don't rule out [the panics below](#whats-checked-at-run-time). It isn't proved that tuning improves the ladder, or moves it at all. The rules on swaps and rates take a swap's chance as given.

**The ladder**
- The temperatures are always positive and strictly ordered, and a starting ladder is refused if it isn't. The two ends are the ones that you gave, and never move.
- Only `freeze()` freezes a tuner. Then it stays frozen, and no call changes the ladder.
- Until then, each round's end moves the ladder to what that round suggests. The only other thing that moves it is a `resize`.

**Steps and swaps**
- Every copy holds exactly one rung, and every rung has exactly one copy.
- In a step, a copy joins at most one swap, with its neighbor. The swaps that are returned are exactly the moves that were made.
- Even and odd gaps take turns. On its turn, a gap swaps exactly when its random number is below its chance, or that chance is 1. The chance is 1 if the hotter copy's energy is no higher.
- What earlier rounds measured never decides a swap, except through the temperatures.
- A report is refused exactly when it has the wrong number of energies or draws, a NaN, or a draw outside 0 to 1. A refused report changes nothing.

**Rounds**
- The first round has the steps that you asked for, and each later one has twice as many as the one before, frozen or not. Any round that would pass the longest has that many instead.
- A gap's rejection rate is its mean chance of a rejection in that round alone, apart from rounding. It's from 0 to 1, because every step checks that each chance is.
- A copy's count of round trips is how often it has gone from the hottest rung to the coldest and back. The total is those counts plus the retired ones. A round counts the trips that ended since it began, or since a `resize` restarted it.
- Under an infinite temperature, each round measures the scale of your energies afresh, and leaves forbidden states out.

**Advice and suggestions**
- A round's advice depends only on that round. It's for at least 2 copies, and for fewer than twice as many as were run. It's `:at_least` exactly when some rate is over 75%.
- Whatever was reported, a round suggests a ladder for any number of copies from 2 up to the number of floats from one end to the other, or 2^56 if that's fewer. There's always room for the copies that it ran.
- A round's suggestions depend only on that round and on the earlier ones that it remembers. Those are remembered unchanged and in order. None is skipped until rounds are held to the longest, and from then on their number doesn't grow past 32.

**Changing the number of copies**
- Only `resize` changes the number of copies, or retires any round trips. It's refused exactly as described above, and a refusal changes nothing. Nor does asking for the number that's running.
- Any other number moves the ladder to what the last round suggests for it. The round under way starts again, with its full length and nothing measured. `last_round` and the count of steps stay as they are.
- No copy is continued twice, growing loses none, and those that continue keep their order on the ladder. The coldest and hottest copies stay on their ends. Each copy's rung, number and origin follow the rules in NOTES.md.
- No round trip is added or lost. A copy that continues keeps its count and its place in its trip, and a new one has neither.

## What's only tested
The tests of how well tuning works run on sample searches, and some allow one or two seeds of twenty to miss.

- Swaps don't bias the search, and a swap's chance is from 0 to 1 for any energies. The prover can't follow `exp` or `pow`.
- The formulas for a swap's chance, the scale of the energies and the advised count are right, and so are the rules for where a search has stalled and which rounds are forgotten.
- `Tuner.new` accepts proper ends, and starts with equal ratios.
- Each new rung goes in the gap where its share of the rejections falls. A round with no rejections leaves the ladder exactly as it is.
- Tuning evens out the rejections. It does so for slow searches, with an infinite hottest temperature, in short rounds and after a `resize`. With ends that are up to 30 powers of ten too far out it does so by round 8, and from 1e-300 to 1e300 by round 10.
- The gap at a huge penalty or a sharp phase change closes, and stays closed. The ladder evens out once such a band is gone, and finds one that has moved.
- A search from 1e-9 leaves few rungs where its copies can't move. slow/about_zero.stet checks that at full size, and is run by hand.
- The ladder recovers after copies were stuck, and a top gap that can't be closed doesn't stop the others from being tuned.
- The advice settles on the same count from too few copies or too many, and beats half or twice that count.
- A longest round changes no answer until a round is first cut short.

## What's checked at run time
A copy or a rung that doesn't exist panics, and so does a first or longest round of under 1 step.

Four other panics would be bugs in this package. They check that a swap's chance is from 0 to 1, that the rates behind the advice don't add up to more than they could, that the merged rungs of several rounds are in order, and that there's a round to forget when over 32 are remembered.

## Troubles
| What you see | Where to look |
|-|-|
| There are few round trips or none, and all gaps reject over 75% about evenly. | You have too few copies. Run the advised number, and ask again. If that doesn't help, see the next row. |
| The advice keeps growing, or many cold gaps reject over 75% round after round. | [The coldest copies can't move](#the-coldest-copies-cant-move). |
| There are few round trips or none, and a gap or two reject nearly everything. | Tune for longer, and see [A narrow band of rejections](#a-narrow-band-of-rejections). |
| There are no round trips, the top gap rejects everything, and the rungs crowd upward. | [A copy is stuck](#a-copy-is-stuck). |
| The top gap's rate levels off above the others, and the advice stays `:at_least`. | [The top gap can't be closed](#the-top-gap-cant-be-closed). |
| The coldest gap stays wider than the rest, or cold gaps close one at a time. | [The tuner sees a stall where there's none](#the-tuner-sees-a-stall-where-theres-none). |
| The rates were even, and now they aren't. | [The ladder goes uneven again](#the-ladder-goes-uneven-again). |
| The rates stay noisy, or `last_round` seldom changes. | [The length of the rounds](#the-length-of-the-rounds). |
| A round's end is slow after a shrink. | [Time and memory](#time-and-memory). |

### The coldest copies can't move
Far enough down, as from a coldest temperature of 1e-9 for "about zero", the copies of a real search stall, each in a local minimum of its own. The gaps between them reject nearly everything, and more rungs wouldn't open them. The tuner notices that their energies have stopped climbing, and moves the rungs out of those gaps. NOTES.md has the exact rule. That costs about two rounds, during which a cold gap or two can reject over 75%. The rates and the advice still count the stalled gaps, so the advice is too high in the first several rounds.

The tuner misses a stall in rounds of under 32 steps, or if the cold copies' energies go on jittering, as they do if they're noisy or your moves shrink with the temperature. It can also be too late if the ladder starts with only one rung that's warm enough to move. Don't follow the advice then. Raise the coldest temperature to about a tenth of the smallest change in energy that matters to you.

### The tuner sees a stall where there's none
That happens if your copies rarely move between reports at temperatures that matter, or if the energy is constant between several narrow bands. Those gaps are then closed from the hottest down, which can take about four rounds more. With too few copies to get them under 75%, the coldest gap stays wider than the rest. Make more moves between reports, or run more copies.

### A narrow band of rejections
With a huge penalty or a sharp phase change, many rejections come from one narrow band of temperatures, and a gap that spans it rejects everything. No report shows where in that gap the band is, so the tuner closes in on it round by round. Until then, the advice is `:at_least`.

With the advised copies, 12 rounds are enough for a band as narrow as about 1 in 10,000 of its temperature. Each further factor of ten takes about three more rounds, which is eight times the steps. Beyond that limit, it's cheaper to tune with two or three times the copies. Once their advice is `:about(n)`, run one more round, `resize` to its advice, and tune some more before you freeze. If you know where the band is, put rungs there with `from_temperatures`.

### A copy is stuck
Under a finite hottest temperature, a copy that's stuck in a forbidden state rises to the top and stays there. The rungs below it crowd upward, and can end up on neighboring floats. Put that copy in an allowed state. Tuning then recovers, usually within six rounds, however many copies were stuck and for however long.

If you run so few copies that gaps reject over 75% anyway, the place where they were stuck can pass for a narrow band for tens of rounds, or rarely over a hundred. Follow the advice, or start a new tuner.

### The top gap can't be closed
A forbidden state never moves down to take the place of an allowed one. So if nine in ten of the states at an infinite temperature are forbidden, the top gap rejects at least 90% of its swaps wherever the rungs are. The second-hottest temperature then climbs in every round, up to the largest float, and the gap below it often rejects next to nothing.

Neither more rounds nor more copies will help, though the advice stays `:at_least` if that rate is over 75%. The other gaps are still tuned, you can still resize, and the allowed states still make round trips, so freeze once the other rates have settled. For more trips, keep the hottest copy out of forbidden states.

### The ladder goes uneven again
With a narrow band and few copies, a late round is uneven again in one or two runs of a hundred, and the next ones mend it.

You may also change the search while it's tuning, since rounds that a later one contradicts are forgotten. The ladder is usually even again in the third round after a penalty is dropped. A band that moves has to be found again, which takes a round or two more than from a fresh start, and sometimes several. Unless you set a longest round, rounds are long by then, so a new tuner is quicker.

The tuner doesn't keep up with a narrow band that drifts all the time, as it may if you raise a penalty gradually. The gap closes again once the band stops.
