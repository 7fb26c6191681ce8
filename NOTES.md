# Notes

## Rules that must always hold
1. My temperatures are always positive and strictly ordered.
2. The coldest and hottest temperatures that I chose never move.
3. Each of my copies holds exactly one rung, and each rung has exactly one copy.
4. A copy joins at most one swap in a step, and only with its neighbor.
5. Once I freeze the tuning, nothing ever changes the ladder.
6. Swaps don't bias my search: on a frozen ladder, each rung still samples its own temperature.
7. A report or a request that's refused changes nothing.
8. Only I freeze the tuning. Until I do, every round's end moves the ladder to what that round suggests.
9. What earlier rounds measured never decides a swap, except through the temperatures. A round's rejection rates, round trips and advice come from that round alone.
10. A suggestion depends only on the ladders that were run and what was measured on them. A round that I keep gives the same suggestions however far the tuner goes on.
11. Old measurements give way to new ones, so none can spoil my ladder for good. Once my search is healthy again, nothing that I reported earlier stops the ladder from evening out.
12. What the tuner remembers grows with the rounds, and not with the steps. So once rounds are held to the longest, it soon stops growing at all.
13. The number of copies changes only when I ask. That's also the only time that the ladder moves, apart from a round's end.
14. When the number changes, no copy is continued twice, growing loses none, and those that continue keep their order on the ladder. The coldest and hottest copies stay on their ends.
15. Changing the number never adds a round trip or loses one. The total is always the copies' counts plus the retired ones.
16. No round ever has more steps than the longest that I set.
17. The first round has the steps that I asked for, and each later one has twice the steps of the one before, or in either case the longest if that's fewer. That holds frozen or not, and after the number of copies changes.
18. While I'm tuning and a round has finished, asking for the number of copies that I run succeeds and changes nothing. Each copy continues itself.
19. Nothing that I report ever stops me from changing the number of copies.
20. A gap that can't be closed under an infinite temperature never stops the others from being tuned.

## Other rules that a user would notice
- An energy and a score are one thing, and lower is better.
- A gap's observed swap rate is its mean chance of a swap, worked out from the reported energies at every step, and not a count of the swaps that were made.
- In a new tuner, copy `i` starts on rung `i`. Gap `g` lies between rungs `g` and `g + 1`, and the even gaps have the first turn. So with two copies, every second step has no swap.
- A step takes `copies / 2` random numbers, rounded down. Gap `g` uses number `g / 2`, so the last is sometimes unused.
- A swap is made if its random number is below its chance. A certain swap is made even if the number is exactly 1. Equal energies always swap, even infinite ones.
- A copy's first round trip starts when it's first on the hottest rung. Trips carry on through respacing and freezing, and count toward the round that they end in, unless that round is started again.
- Respacing comes after the swaps of the step that ends a round. Copies keep their rungs. A round with no rejections leaves the ladder exactly as it is.
- The round that has just ended decides how much each gap rejects, and so which gap each new rung goes in. Earlier rounds only say where in a gap its rejections lie, and a newer one overrules an older one. That goes for `temperatures_for` too, frozen or not.
- Where the search has stalled for the cold, gaps get no rungs. A climb is an energy that's above both its copy's and its rung's at the round's step before, by over 1 in 10^12. A rung has settled if it climbed in fewer than 1 step of 100. A gap is stalled if it rejected over 75%, its hotter rung has settled, and some rung above that hasn't. If a round of 32 steps or more has two or more stalled gaps, all gaps below the hottest of them count as rejecting nothing in its suggestions. Its rates, its advice and what later rounds remember of it are as measured.
- Earlier rounds are used only if, at one of their rungs, they put the rejections more than 0.25 of a rate away from where the latest round alone would. Then the rules below apply to the parts that their rungs cut the gaps into. They aren't used while they put over 0.25 in parts that are narrower than 1 in 10^13, as a stuck copy leads them to.
- Two rounds contradict each other if a gap in one rejected over 0.25 more than all the gaps that it overlaps in the other. The older one is then forgotten for good, along with every round before it.
- If a round that was cut short would remember over 32 earlier ones, it forgets one of them for good. That's the oldest one that ran on the same ladder as the next. If there's none, it keeps the latest 16, and of the others forgets the one whose highest and lowest rates were closest, or the oldest of those that tie.
- A new tuner remembers nothing, even if it starts from a round's suggestion.
- New rungs are interpolated in the logarithm of the temperature. Next to an infinite temperature, that holds up to the scale of the energies, and from there on they're interpolated in its inverse. The starting ladder has no scale, so it's all in the inverse.
- That scale is a typical amount by which the hottest copy's energy was above its neighbor's, in the swaps that the round would have rejected. It's measured on a frozen ladder too. An amount of 10^300 or more counts as a forbidden state, and is left out.
- Where a finite gap's neighbor rejects more densely than it does, its rejections are taken to lie next to that neighbor, at the neighbor's density, and the rest of the gap counts as empty. A gap with two neighbors gives half of its rejections to each. For this a rate `r` counts as `-ln(1 - r)`, so a gap that rejects everything is split evenly.
- A new rung that wouldn't be above the one before goes on the next float up, and each leaves a float for every rung above it. `Tuner.new` refuses such a ladder instead.
- Freezing in the middle of a round keeps the ladder that's in use. Rounds go on doubling afterward, so `last_round` changes less and less often, until they reach the longest round, if there is one.
- A round that's held to the longest is a round like any other. Until one is first cut short, a longest round changes no answer.
- The advice aims at the most round trips for each copy that's run, and not at the most at any cost. It's twice the sum of the rejection rates, rounded, plus one, and never under 2. It says `at_least` if any rate is over 75%.
- Going from `m` copies to `n` moves the ladder to exactly what the last finished round suggests for `n`. That round stays as it is, and earlier rounds are still used, whatever their numbers of copies.
- In growing, the copy on old rung `j` keeps its number, and moves to the rung nearest `j(n-1)/(m-1)`. The empty rungs get new copies, numbered from `m`, coldest first. Each takes the state of the nearest old copy below it.
- In shrinking, new rung `k` goes to the copy on the old rung nearest `k(m-1)/(n-1)`, and the others retire. Those that stay are renumbered from 0, in the order of their old numbers. Of two rungs that are equally near, the colder is taken, as it is in growing.
- A copy that continues keeps its round trips and its place in its trip. A new copy has neither. A retired copy's finished trips stay in the total.
- A change in the number starts the round under way again, with the same number and its full length, and drops what it had measured. The count of steps and the even and odd turns carry on.
- A request for a number of copies is refused for the first of these that applies: tuning is frozen, no round has finished, the number is under 2, or there aren't that many floats from one end to the other. A number over 2^56, which no list can hold, counts as too crowded too. Only the first two apply to the number that's already running.
