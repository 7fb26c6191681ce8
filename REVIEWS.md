# Reviews

## 2027-01-09, at 35e79de
I used the package from programs that aren't committed:
- README.md's two programs, and the demo. All three work.
- Thousands of rounds with a longest round of 1 to 4,096 steps, on bowls, penalties and sharp phase changes, up to finite and infinite temperatures. At 512 steps or more, a narrow band that had closed stayed closed, even after shrinking from 24 copies to 8.
- 2.5 million steps of extreme energies and ends, with ties and resizes. Nothing panicked.
- Copies that are stuck and then freed, over 4,000 random histories and a scan of how many are stuck and for how long. That found bugs 1 and 2.

### Bugs
In both of the first two, every random number is 0.5. A copy that's *stuck* reports an infinite energy, and any other reports its own `temperature_of`.

**1. A spell of forbidden states can ruin the ladder for good.**
- *Input:* `Tuner.new(1.0, 100.0, 8, longest_round_steps: 256)`. Every copy but copy 0 is stuck for the first 17 rounds, and none is stuck afterward.
- *Right answer:* The ladder spreads out again. NOTES.md's rule 11 says that no old measurement can spoil it for good, and README.md says that tuning recovers. If the spell is 15 or 20 rounds, it does: it ends near 1, 1.93, 3.73, …, 100, with rates of 0.36 and 128 round trips a round. A new tuner that starts from the ruined ladder gets there in 6 rounds too.
- *What it did:* After 20,000 more rounds, the seven lower rungs are all within 2e-14 of 1, the top gap's rate is 1.00, and there hasn't been one round trip. `temperatures_for(8)` fails with `:too_crowded`, and so does `resize` to 4, 9 or 16. No step fails. A spell of 18 rounds does the same.
- *It needs no longest round.* With `Tuner.new(1.0, 100.0, 32)` and a spell of 9 rounds, or 8,176 steps, the 31 lower rungs are still within 2e-13 of 1 at step 2,097,136, and that round has no trips. After a spell of 8 or 10 rounds, it has 524,288.
- *How often:* With random energies and 3 to 16 copies, it took half or more of the copies being stuck, and then up to 3% of the spells from 1 to 150 rounds did it. An energy of 1e18 does it too, and so does minus infinity.

**2. A copy that was stuck long ago can block a `resize` for good.**
- *Input:* The same tuner of 8 copies. Only copy 7 is stuck, for the first 100 rounds. Call `resize(3)`, and run 10,000 rounds with no copy stuck. The ladder is then 1, 10, 100, and the advice is `:at_least(5)`. Call `resize(8)`.
- *Right answer:* It succeeds, as it does if no copy was ever stuck. There's plenty of room between 1 and 100, the copy was freed 2.5 million steps ago, and rule 11 applies here too.
- *What it did:* It fails with `:too_crowded`, as it does for 9 and for 11 to 16. `resize(8)` failed after every spell from 60 to 200 rounds. With random energies, I also saw this after shrinking to 2, 4 or 5 copies.

**3. After a large shrink, a round's end stays slower than README.md says.** This one is minor.
- *Input:* `Tuner.new(0.6, 20.0, 1000, longest_round_steps: 256)`, on `:melting(1e5)` from tests/landscapes.tests. Run 40 rounds, `resize(8)`, run 2,000 more, and time the steps that end a round.
- *Right answer:* "Up to about 15 µs for each copy". A tuner that always had 8 copies took 17 µs here.
- *What it did:* 122 µs for each copy. Shrinking from 24 copies gave 22 µs.

### For the owner to decide
- **Should a top gap that can't be closed stop the tuning of every other gap?** README.md says that with a longest round the rungs can run out of room under an infinite temperature. The cost is that nothing is tuned from then on, while nine in ten of the hottest states go on being forbidden, though that section also says "The other gaps are still tuned". With `Tuner.new(1.0, infinity, 8, longest_round_steps: 256)` on `:mostly_forbidden` of width 10, the ladder stopped at about round 1,900, and `resize(12)` failed. I changed the width to 100 at round 2,500. Rounds 101 to 300 after that had 1 to 3 round trips in all, on three seeds, where a new tuner had 456 to 494.
- **Should asking for the number that's running ever fail?** README.md and NOTES.md say that it does once the rungs have run out of room. With a longest round, one stuck copy under a finite temperature can bring that about, as can the case above. README.md's program that follows the advice doesn't catch that failure, so a long run that's modeled on it could end there.

## 2027-01-09, a second review, at fbd5b66
The code is as it was above, so those three bugs are still open, and the numbers here go on from them. That review mostly drew its energies afresh at each step. I used programs that aren't committed to try:
- Real searches with far ends: the demo's tours of 25 to 100 towns, and README.md's double well. That found bug 4.
- Two, four and eight sharp phase changes on one ladder, with rounds of at most 512 or 4,096 steps. Every gap was closed by round 11, and none was open in rounds 101 to 200.
- One search in other units, from 1e-310 to 1e200, and with 1e9 added to its energies or taken off. The trips, the advice and the middle rung were the same each time.
- Following the advice after each of 600 rounds, from 2 copies, and about 60,000 resizes and suggestions on searches with no stuck copy, some with many ties. None was refused, and no kept round changed its suggestion.
- A band that drifts, and an infinite temperature at which 10% to 70% of the states are forbidden or penalized.
- Times, with up to 100,000 copies. They're linear in the copies. With 1,000 or more, a round's end took about 22 µs a copy here, where README.md says about 15.

### Bugs
**4. With a coldest temperature of "about zero", tuning a real search leaves most of the rungs where they're no use, and there are no round trips.**
- *Input:* demo/main.stet with `town_count = 100`, `copies = 46`, `tuning_rounds = 12` and `coldest: 1e-9`. It runs for about a minute. Every energy is finite, and no state is forbidden.
- *Right answer:* About the ladder that `coldest: 0.001` gives. There no gap rejects over 75% from round 9 on, the advice ends at `:about(47)`, and the frozen round has 14 trips. README.md says that an end "may be many powers of ten colder or hotter than it needs to be, such as 1e-9 for 'about zero'", and that a slow search takes "a few rounds more" than 6 to 10. A good ladder from 1e-9 exists: I took the one tuned from 0.001, changed its first rung to 1e-9, and froze it. From fresh tours, on seeds 1 to 3, it made 12, 20 and 18 trips in 14 rounds.
- *What it did:* The frozen ladder has 30 of its 46 rungs below 0.001, where the first guess had 25. In round 12, every gap rejects 78% to 100%, and the advice is `:at_least(88)`. No round has a trip, including the frozen one. If it goes on tuning, seeds 1 to 3 have made 0, 0 and 1 trips after 14 rounds, or 262,128 steps. A coldest of 1e-6 is much the same.
- *Tuning spoils the good ladder too.* Started from it and not frozen, seed 1 had 22 rungs below 0.001 by round 12, and 37 gaps that rejected over 75%.
- *Following the advice makes it worse.* README.md says to run the advised number if the rates are even, as these are. From 16 copies, with a `resize` to the advice after every round, round 12 ran 338, 293 and 339 copies on seeds 1 to 3. None had made a trip, and each was advised to run 392 or more. From 0.001, the same program settles on 47.
- *It does end, but late.* With a longest round of 4,096, the first round with no gap over 75% was round 68 on seed 1 and round 84 on seed 2. From 0.001, it was round 6 on seed 1. With no longest round, seed 2 still had 21 such gaps in round 16, after a million steps.
- *How often:* It grows with the search. From 1e-9, the demo's own 25 towns tune by round 6, and 60 towns on 24 copies make their first trip in round 10.

### For the owner to decide
- **Should the tuner keep up with a band that drifts?** README.md says that a band that moves has to be found again, and that you may change the search while it's tuning. A search that changes a little all the time, as with a penalty that's raised gradually, pays that cost again and again. I ran 8 copies from 0.6 to 20 with a longest round of 512, on a phase change whose width is 1 in 1,000 or 1 in 10,000, for 200 rounds on each of five seeds. When it moved by a tenth of its width a round, under 1% of the rounds had a gap that rejected over 75%. At three tenths, 16% to 20% did, and at a whole width, 48% to 72%. The gap closed again once the band stopped.

## Since those reviews
Bugs 1, 2 and 4 are fixed, and the owner has settled the three questions, as README.md and NOTES.md now say. Bug 3 is still open.
