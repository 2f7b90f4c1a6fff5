# Notes

## Open questions
- **Should a rig that hits itself fail?** We only test bodies against obstacles, and let the hitch limits stand for the rest. So a double with 0.75 m between its trailers passes a U-turn of radius 12 m in which their corners meet, with no hitch past 54°. We could fail any two bodies that touch and aren't hitched to each other, but a plan doesn't say which parts are low enough to pass under others.
- **Must the tractor fit in the slot too?** We assume a drop yard: every trailer has to end inside the lines, and the tractor may stand in the aisle. A rig with no trailer has to fit whole. A neighbor's tractor is assumed to have left.
- **How full is a full slot?** We block all of it, up to its lines, so the answer holds however the neighbors are parked. Neighbors that are always centered would leave more room.
- **May a driver hold full lock and run wide?** We assume not. If the rule asks for more steering than the rig has, the maneuver fails. With a 42° lock, a forward leg that sets off 27° from the tractor's heading fails even on open ground.
- **Must an exit reach a gate?** A plan has no gates, so we only ask that an entry starts, and an exit ends, with the whole rig clear of the slot. So a slot in a closed pen can be `usable`, and the manager has to draw routes from and to the gate. The alternative is to give plans a gate that they must reach.

## Rules that must always hold
1. A maneuver never passes if it needs more steering than the tractor has, or folds a hitch past its limit.
2. A rig never gets past something that it would touch, however thin that is, even between two steps.
3. I'm never told that there's more room than there is.
4. A slot is usable only if the rig gets in, and then gets out again from just where it stopped.
5. Those two maneuvers are tried with every other slot full.
6. No slot is counted twice, however many routes lead to it.
7. Rigs move as real ones do: wheels don't slide sideways, and trailers stay on their hitches.

## Other rules
- Through routes are also tried with every slot full.
- A maneuver reports only its first failure, and its swept ground is drawn up to there. If something is too close, the place given is the point of it that's nearest to the rig. Otherwise it's the tractor's rear axle.
- A body that comes within 2 cm of an obstacle counts as hitting it, since it could have between steps.
- A maneuver that passes lists each obstacle within 2 m of the margin. Obstacles of one kind that share a name are listed as one. Clearances and a rig's limits are rounded down, and other angles up.
- A corner gets a smaller radius if the runs beside it are too short. One of 136° or more fails as doubling back, so a U-turn takes two corners.
- A maneuver fails if the leading axle strays 3 m from its route, or the tractor rolls ten times a leg's length. A rig can't back at all if a hitch is exactly as far ahead of its axle as a later trailer's wheelbase, since no steering can then hold both.
- No two slots or rows, and no two rigs, may share a name. Slots may not overlap by 2 cm or more.
- Numbers have ranges that keep the stepping accurate and finite. Coordinates and a yard's lengths go up to 10,000 m, and a vehicle's dimensions up to 50 m. Wheelbases, lengths, widths and corner radii are at least 0.5 m. A steering lock is from 1° to 80°, and a hitch limit from 1° to 120°.
- A hitch is within the towing body's wheelbase of its axle, and a trailer's axle is behind that axle.
