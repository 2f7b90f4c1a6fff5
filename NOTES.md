# Notes

## Open questions
- **Must the tractor fit in the slot too?** We assume a drop yard: every trailer has to end inside the lines, and the tractor may stand in the aisle. A rig with no trailer has to fit whole.
- **How full is a full slot?** We block all of it, up to its lines, so the answer holds however the neighbors are parked. Neighbors that are always centered would leave more room.
- **May a driver hold full lock and run wide?** We assume not. If the rule asks for more steering than the rig has, the maneuver fails.

## Rules that must always hold
1. A maneuver never passes if it needs more steering than the tractor has, or folds a hitch past its limit.
2. A rig never gets past something that it would touch, however thin that is, even between two steps.
3. I'm never told that there's more room than there is.
4. A slot is usable only if the rig gets in, and then gets out again from just where it stopped.
5. Those two maneuvers are tried with every other slot full.
6. No slot is counted twice, however many routes lead to it.
7. Rigs move as real ones do: wheels don't slide sideways, and trailers stay on their hitches.
