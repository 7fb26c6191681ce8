# Notes

## Open questions about the spec
- **Is a higher score better?** The spec says "energy, or score". They're taken to be one thing, and lower is better. A user who maximizes reports the negated score.
- **What's an "observed swap rate"?** It's taken to be the mean chance of a swap, worked out from the reported energies for every pair of neighbors at every step. That has the same expectation as a count of the swaps that were made, and far less noise.
- **Who freezes the tuning?** The user does, by a call. The package never does it by itself, and it can't be undone.
- **What makes a copy "worth running"?** The advice aims at the most round trips for each copy that's run, and not at the most round trips at any cost.

## Rules that must always hold
1. My temperatures are always positive and strictly ordered.
2. The coldest and hottest temperatures that I chose never move.
3. Each of my copies holds exactly one rung, and each rung has exactly one copy.
4. A copy joins at most one swap in a step, and only with its neighbor.
5. Once I freeze the tuning, no report ever changes the ladder.
6. Swaps don't bias my search: on a frozen ladder, each rung still samples its own temperature.
7. A report that's refused changes nothing.
