# Notes

## Rules that must always hold
1. My temperatures are always positive and strictly ordered.
2. The coldest and hottest temperatures that I chose never move.
3. Each of my copies holds exactly one rung, and each rung has exactly one copy.
4. A copy joins at most one swap in a step, and only with its neighbor.
5. Only I freeze the tuning, and only I change the number of copies. Until I freeze it, every round's end moves the ladder to what that round suggests, and nothing else moves it but a change in that number. Once I have, nothing ever changes the ladder.
6. Swaps don't bias my search: on a frozen ladder, each rung still samples its own temperature.
7. A report or a request that's refused changes nothing.
8. What earlier rounds measured never decides a swap, except through the temperatures. A round's rejection rates, round trips and advice come from that round alone.
9. A suggestion depends only on the ladders that were run and what was measured on them. A round that I keep gives the same suggestions however far the tuner goes on.
10. Nothing that I report blocks the tuner for good. It never stops me from changing the number of copies, and once my search is healthy again, old measurements give way and the ladder evens out. Even a gap that can't be closed under an infinite temperature never stops the others from being tuned.
11. What the tuner remembers grows with the rounds, and not with the steps. So once rounds are held to the longest, it soon stops growing at all.
12. When the number of copies changes, no copy is continued twice, growing loses none, and those that continue keep their order on the ladder. The coldest and hottest copies stay on their ends.
13. Changing the number never adds a round trip or loses one. The total is always the copies' counts plus the retired ones.
14. While I'm tuning and a round has finished, asking for the number of copies that I run succeeds and changes nothing. Each copy continues itself.
15. The first round has the steps that I asked for, and each later one has twice the steps of the one before, but no round ever has more than the longest that I set: it has that many instead. That holds frozen or not, and after the number of copies changes.

## Other rules that a user would notice

### Steps and round trips
- In a new tuner, copy `i` starts on rung `i`. Gap `g` lies between rungs `g` and `g + 1`, and the even gaps have the first turn. So with two copies, every second step has no swap.
- A step takes `copies / 2` random numbers, rounded down. Gap `g` uses number `g / 2`, so the last is sometimes unused.
- A report is refused for the first of these that applies: the count of energies, the count of random numbers, the first energy that's a NaN, or the first random number that isn't from 0 to 1.
- Equal energies always swap, even infinite ones.
- A copy's first round trip starts when it's first on the hottest rung. Trips carry on through respacing and freezing.

### What a round measures
- A gap's rate is worked out from the reported energies at every step, whether or not it had the turn. It isn't a count of the swaps that were made.
- The scale of the energies is a typical amount by which the hottest copy's energy was above its neighbor's, in the swaps that the round would have rejected. It's measured on a frozen ladder too. An amount of 10^300 or more counts as a forbidden state, and is left out.
- The advice is twice the sum of the rejection rates, rounded, plus one, and never under 2.

### Where the rungs go
- Respacing comes after the swaps of the step that ends a round, and copies keep their rungs. Freezing in the middle of a round keeps the ladder that's in use.
- Where the search has stalled for the cold, gaps get no rungs. A climb is an energy that's above both its copy's and its rung's at the round's step before, by over 1 in 10^12. A rung has settled if it climbed in fewer than 1 step of 100. A gap is stalled if it rejected over 75%, its hotter rung has settled, and some rung above that hasn't. If a round of 32 steps or more has two or more stalled gaps, all gaps below the hottest of them count as rejecting nothing in its suggestions. Its rates, its advice and what later rounds remember of it are as measured.
- The round that has just ended decides how much each gap rejects, and so which gap each new rung goes in. Earlier rounds, whatever their numbers of copies, only say where in a gap its rejections lie, and a newer one overrules an older one. That goes for `temperatures_for` too, frozen or not.
- Earlier rounds are used only if, at one of their rungs, they put the rejections more than 0.25 of a rate away from where the latest round alone would. Then the rules below apply to the parts that their rungs cut the gaps into. They aren't used while they put over 0.25 in parts that are narrower than 1 in 10^13, as a stuck copy leads them to.
- New rungs are interpolated in the logarithm of the temperature. Next to an infinite temperature, that holds up to the scale of the energies, and from there on they're interpolated in its inverse. The starting ladder has no scale, so it's all in the inverse.
- Where a finite gap's neighbor rejects more densely than it does, its rejections are taken to lie next to that neighbor, at the neighbor's density, and the rest of the gap counts as empty. A gap with two neighbors gives half of its rejections to each. For this a rate `r` counts as `-ln(1 - r)`, so a gap that rejects everything is split evenly.
- A new rung that wouldn't be above the one before goes on the next float up, and each leaves a float for every rung above it.

### What's forgotten
- Two rounds contradict each other if a gap in one rejected over 0.25 more than all the gaps that it overlaps in the other. The older one is then forgotten for good, along with every round before it.
- If a round that was cut short would remember over 32 earlier ones, it forgets one of them for good. That's the oldest one that ran on the same ladder as the next. If there's none, it keeps the latest 16, and of the others forgets the one whose highest and lowest rates were closest, or the oldest of those that tie.
- A new tuner remembers nothing, even if it starts from a round's suggestion.

### Going from `m` copies to `n`
- In growing, the copy on old rung `j` keeps its number, and moves to the rung nearest `j(n-1)/(m-1)`. The empty rungs get new copies, numbered from `m`, coldest first. Each takes the state of the nearest old copy below it.
- In shrinking, new rung `k` goes to the copy on the old rung nearest `k(m-1)/(n-1)`, and the others retire. Those that stay are renumbered from 0, in the order of their old numbers. Of two rungs that are equally near, the colder is taken, as it is in growing.
- The round that starts again keeps its number, and the even and odd turns carry on.
