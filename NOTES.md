# Notes

## Open questions
- **Should a rig that stands partly in by a second gate fail?** The rule for gates speaks only of the tractor's rear axle. An exit that goes out by one gate, and stops with its nose or trailer in by another, meets that rule but doesn't end outside, as rule 16 asks. So it fails, and so does an entry that starts like that.

## Rules that must always hold
1. A maneuver never passes if it needs more steering than the tractor has, or folds a hitch past its limit.
2. A rig never gets past something that it would touch, however thin that is, even between two steps.
3. I'm never told that there's more room than there is.
4. A slot is usable only if the rig gets in, and then gets out again from just where it stopped.
5. Those two maneuvers are tried with every other slot full.
6. No slot is counted twice, however many routes lead to it.
7. Rigs move as real ones do: wheels don't slide sideways, and trailers stay on their hitches.
8. No maneuver passes in which two bodies that are tested against each other touch, even between two steps.
9. A rig is never said to hit itself unless the two bodies that are named really came within 4 cm.
10. In a plan with gates, a slot is usable only if the rig comes in by a gate and leaves by one.
11. Found lines, pasted into the plan, pass for their rig without `--find`, with the same angles and clearances.
12. `--find` never makes a verdict worse.
13. `--brief` never changes whether a maneuver passes, or a slot's verdict.
14. The obstacle that a brief row names is one that the rig came closest to.
15. Close waypoints at a straight leg's end never swing a rig off it.
16. In a yard that's fenced all round, with all its gates in that fence, a usable slot's entry starts outside, and its exit ends outside.
17. The drawing never shows a slot as usable when it isn't, and never shows part of a name.

## Other rules
- Only the trailers have to fit in a slot, or the tractor if it has none.
- A full slot is blocked up to its lines.
- A step that needs more than full lock fails.
- An entry starts, and an exit ends, clear of its slot. In a plan with no gates, that's all that is asked of them.
- In a plan with gates, of all the times that the tractor's rear axle passes between any gate's posts, an entry's first is inward, by a gate that the whole rig starts outside. An exit's last is outward, by a gate that the whole rig ends outside. A maneuver that breaks this, and has no other failure, fails at its end.
- So does an entry that starts, or an exit that ends, with the rig partly back in by another gate, though that axle hasn't passed it.
- A gate's line runs on past its posts, and a rig that just touches it is still on the outer side. If the axle passes two gates in one step, either may count.
- A gate cuts no gap in a fence. Its ends are posts of radius 0 in every maneuver. An `only in` gate is also a fence to exits, and an `only out` gate to entries. A gate is drawn over a fence that crosses it.
- Through routes are also tried with every slot full. They needn't use a gate, and may pass a one-way gate in either direction.
- `--find` needs a gate in and a gate out, which may be the same one. It searches only for the slots that a rig's drawn routes don't make usable, and none of those stays `untried`.
- A found entry starts square to its gate, facing in. Where the rig has no room to stand there and roll straight in, it may start along the street, from either side. The street is taken to run with the longest thing across from the gate, or failing that with the gate's line.
- No found route changes gear more than six times. It's judged by every rule for a drawn one.
- A slot shows at most one found entry and one found exit, after its drawn routes, and no failed tries. The search looks for both first. Failing that, it pairs a found route with a drawn one, which is then listed again beside it.
- A found entry parks from the mouth's side, centered if there's room for that. It changes gear outside its gate, or goes back out, only as a last resort. A found exit may leave at an angle, or in reverse.
- The same plan always gives the same report. `--rig` and `--slot` don't change a checked slot's verdict or its found routes.
- A search of 200 slots takes under two minutes for a rig, even if many can't be reached.
- A maneuver reports only its first failure, and its swept ground is drawn up to there. If an obstacle is too close, the place given is the point of it that's nearest to the rig. Otherwise it's the tractor's rear axle.
- At the same step, an obstacle is reported before a rig that hits itself, and that before a driver who gives up or a rig that ends in the wrong place. Among pairs of bodies, `A hits B` names the one whose A is nearest the front, and then whose B is.
- In the drawing, a character that several slots share is `+` only if all of them are usable. A usable slot's name isn't written over a `-`. A name is left out if it doesn't fit at its slot's middle, or one character east of that, clear of other names and of any fence, post, parked trailer, gate or `X`.
- A body that comes within 2 cm of an obstacle counts as hitting it, since it could have between steps.
- A maneuver that passes lists each obstacle within 2 m of the margin. If there's none, it reads `all over` the margin plus 2 m, rounded down to the centimeter. Obstacles of one kind that share a name are listed as one. Clearances and a rig's limits are rounded down, and other angles up.
- With `--brief`, a maneuver that passes gives only the clearance that it would list first, which also settles a tie. That, or the number after `all over`, is rounded down to a tenth of a meter, and has one decimal.
- A margin is rounded up to a whole millimeter as it's read, so `margin 0.6096` is 0.61 everywhere.
- A corner gets a smaller radius if the runs beside it are too short. One of 136° or more fails as doubling back, so a U-turn takes two corners.
- On a straight leg of 20 m or more, with two waypoints that are each up to 5 cm off its line, a sleeper with a 53-foot trailer keeps within 30 cm of the ground that it sweeps on the exact line, in either gear.
- A leg's end is straightened from its last waypoint that's 10 m or more from the end, or from its start if there's none, provided that no waypoint after that is over 15 cm off the line. Failing that, the same is tried with 1 m. So a last run of 10 m or more is driven as it's written. Waypoints that double back still fail, unless they're within 1 cm, which counts as one place.
- A maneuver fails if the leading axle strays 3 m from its route, or the tractor rolls ten times a leg's length. A rig can't back at all if a hitch is exactly as far ahead of its axle as a later trailer's wheelbase, since no steering can then hold both.
- No two slots or rows, no two gates, and no two rigs, may share a name. Slots may not overlap by 2 cm or more.
- Numbers have ranges that keep the stepping accurate and finite. Coordinates and a yard's lengths go up to 10,000 m, and a vehicle's dimensions up to 50 m. Wheelbases, lengths, widths and corner radii are at least 0.5 m. A steering lock is from 1° to 80°, and a hitch limit from 1° to 120°.
- A hitch is within the towing body's wheelbase of its axle, and a trailer's axle is behind that axle.
