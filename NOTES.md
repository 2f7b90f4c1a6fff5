# Notes

## Rules that must always hold
1. A maneuver never passes if it needs more steering than the tractor has, or folds a hitch past its limit.
2. A rig never gets past something that it would touch, however thin that is, even between two steps. Nor does a maneuver pass in which two of its bodies that are tested against each other touch.
3. A rig is never said to hit itself unless the two bodies that are named really came within 4 cm.
4. I'm never told that there's more room than there is.
5. Rigs move as real ones do: wheels don't slide sideways, and trailers stay on their hitches.
6. A slot is usable only if the rig gets in, and then gets out again from just where it stopped, both with every other slot full.
7. No slot is counted twice, however many routes lead to it.
8. In a plan with gates, a slot is usable only if the rig comes in by a gate and leaves by one. A rig that starts or ends partly in by a second gate hasn't done so. So if a yard is fenced all round, and each gate is in that fence and points into the yard, a usable slot's entry starts outside and its exit ends outside.
9. `--find` never makes a verdict worse. Its lines, pasted into the plan, pass for their rig without it, with the same angles and clearances.
10. `--brief` never changes whether a maneuver passes, or a slot's verdict, and the obstacle that it names is one that the rig came closest to.
11. Close waypoints at a straight leg's end never swing a rig off it. On a straight leg of 20 m or more, with two waypoints that are each up to 5 cm off its line, a sleeper with a 53-foot trailer keeps within 30 cm of the ground that it sweeps on the exact line, in either gear.
12. The drawing never shows a slot as usable when it isn't, and never shows part of a name.

## Other rules

### Plans
- No two slots or rows, no two gates, and no two rigs, may share a name. Slots may not overlap by 2 cm or more.
- Numbers have ranges that keep the stepping accurate and finite. Coordinates and a yard's lengths go up to 10,000 m, and a vehicle's dimensions up to 50 m. Wheelbases, lengths, widths and corner radii are at least 0.5 m. A steering lock is from 1° to 80°, and a hitch limit from 1° to 120°.
- A hitch is within the towing body's wheelbase of its axle, and a trailer's axle is behind that axle.
- A margin is rounded up to a whole millimeter as it's read, so `margin 0.6096` is 0.61 everywhere.

### Driving
- A corner gets a smaller radius if the runs beside it are too short. One of 136° or more fails as doubling back, so a U-turn takes two corners.
- The run that a leg's end is straightened onto begins at its last waypoint that's 10 m or more from the end, or at its start if there's none. If a later waypoint is too far off that, the same is tried with 1 m. So a last run of 10 m or more is driven as it's written. Waypoints that double back still fail, unless they're within 1 cm, which counts as one place.
- A maneuver fails if the leading axle strays 3 m from its route, or the tractor rolls ten times a leg's length. A rig can't back at all if a hitch is exactly as far ahead of its axle as a later trailer's wheelbase, since no steering can then hold both.
- A body that comes within 2 cm of an obstacle counts as hitting it, since it could have between steps.

### Gates
- A gate's line runs on past its posts, and a rig that just touches it is still on the outer side. If the tractor's rear axle passes two gates in one step, either may count.
- A through route may pass a one-way gate in either direction.

### Found routes
- There's room to start square to a gate if the rig can stand there and roll straight in. The street is taken to run with the longest thing across from the gate, or failing that with the gate's line.
- A found entry parks from the mouth's side, centered if there's room for that. It changes gear outside its gate, or goes back out, only as a last resort. A found exit may leave at an angle, or in reverse.
- A slot shows at most one found entry and one found exit, after its drawn routes, and no failed tries. The search looks for both first. Failing that, it pairs a found route with a drawn one, which is then listed again beside it.
- A search of 200 slots takes under two minutes for a rig, even if many can't be reached.

### The report
- A maneuver reports only its first failure, and its swept ground is drawn up to there. If an obstacle is too close, the place given is the point of it that's nearest to the rig. Otherwise it's the tractor's rear axle.
- At the same step, an obstacle is reported before a rig that hits itself, and that before a driver who gives up or a rig that ends in the wrong place. Among pairs of bodies, `A hits B` names the one whose A is nearest the front, and then whose B is.
- Obstacles of one kind that share a name are listed as one. Clearances, the number after `all over` and a rig's limits are rounded down, and other angles up.
- A gate is drawn over a fence that crosses it.
- A usable slot's name isn't written over a `-`. A name is left out if it doesn't fit at its slot's middle, or one character east of that, clear of other names and of any fence, post, parked trailer, gate or `X`.
