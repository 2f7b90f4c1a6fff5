# Reviews

## 2027-01-08, of 13b696e

### What was tried
- `--find` on 200 random yards with nine road rigs, at any angle and far from the origin. Every slot was usable, and the found lines gave the same rows when pasted in.
- `--find` for nine minutes on random plans with freak rigs and gates. None panicked, and their pasted lines agreed too.
- Twenty yards of 200 slots, with tight aisles, doubles, triples, 400 posts or a lane of 2 km. The slowest took 52 s.
- L-shaped yards, inner gates, one-way gates, a fenced street, and legs of a few millimeters.
- Plans that were cut short, given twice, or had CR LF, a byte order mark or names that aren't ASCII. Also the report piped back in, a full disk, wrong options, `--brief`, and widths of 20 and 1,000.

### Bugs

**1. In an L-shaped yard, `--find` calls a slot `usable` by an exit that ends inside the yard.** Run this with `--find`:

```text
margin 0.15
fence north 0,26 0,70 120,70 120,25
fence south 0,14 0,-40 180,-40 180,10 120,10 120,13
fence lane 128,10 128,26 120,26
gate in at 0,20 heading east width 12 only in
gate out at 120,19 heading west width 12 only out
slot A at 50,0 heading south length 17 width 4
rig sleeper
  tractor wheelbase 6 width 2.5 front 1.2 rear 0.9 steering 42
  trailer wheelbase 12.5 width 2.6 front 0.9 rear 2.75 hitch 0.3 fold 75
```

- **The right answer** is `trapped`, with `no exit found`. The only gate out opens on a closed pocket of 8 by 16 m, and the rig is 22 m long, so it can't leave. Rule 10 in NOTES.md says that a slot is usable only if the rig leaves by a gate.
- **The program** says `usable  1 of 1  A`, with no warning, and gives this exit for a driver. The tractor's rear axle just noses over the gate's line. The rig then backs into the yard's southeast wing, and stops there, inside the fence.

  ```text
  exit found-sleeper for A
    forward 49.63,-20.78 54.58,-31.52 111.82,-0.21 119.15,16.46 120.09,17.14
    reverse 109.76,2.14 108.12,-9.91 118.93,-4.1 121.23,1.47 121.6,6.95
  ```

- It does the same if the gate opens on an ordinary lane, 8 m wide (`fence lane 128,10 128,150`). Of 54 such yards, with three semis, lanes of 4 to 8 m and gates of 10 to 16 m, 29 got an exit that ended in the wing. With the wing fenced off (`fence wing 120,10 120,-40`), the slot beside the 8 m lane is `trapped`.
- A drawn exit that noses out and then drives into a wing passes too.
- This meets the letter of the gate rule, and NOTES.md says that the axle "may go anywhere before or after" it passes the posts. It's listed as a bug since the program picks the route itself, and a rig that never leaves is what gates were added to rule out.

### For the owner to decide
Each of these keeps to README.md and NOTES.md, but could hurt a user.

1. **Fencing the street, as README.md advises, can make every slot `unreachable`.** A found entry starts square to its gate, so the street has to be wider than the rig is long. With the rig above and the plan below, `--find` says only `no entry found`. With the street's fence at -23, it says `usable`.

   ```text
   margin 0.15
   fence yard 0,35 0,50 120,50 120,-18 0,-18 0,5
   fence street -20,-60 -20,90
   gate main at 0,20 heading east width 30
   slot A at 50,0 heading south length 17 width 4
   ```

   Yet these routes pass, with 1.39 m to spare:

   ```text
   entry in for A from -12,-30 heading north
     forward -12,20 82,20
     reverse @0,20 park
   exit out for A
     forward @0,22 -12,22 -12,70
   ```

2. **Any gate counts as the way from the street.** In a yard that's fenced all round, a slot behind an inner gate, such as a customs check, is `usable`. Its found routes start and end inside the yard.
3. **A one-way gate only stops maneuvers of the other kind.** An entry that drives in by an `only in` gate, backs all the way out through it and comes in again passes. That wouldn't do over spikes.
4. **Bodies that are built too close are never tested, and nothing says so.** A double with 5 cm between its trailers fails a U-turn with `trailer 1 hits trailer 3`. With 3 cm, it passes with `all over 2.00`. So a slip in an overhang can turn the check off.
5. **In a tight yard, like slots get different verdicts.** Eight rows of 25 slots, 3.66 m wide, on aisles of 17.3 m, gave the rig above 173 `usable`, 6 `trapped` and 21 `unreachable`, scattered along the rows. Those are probably the search's misses, but they read just like real traps.
6. **`--brief` rounds down, where the ticket asks for the nearest tenth.** A clearance of 0.18 that passes a margin of 0.15 reads `0.1`. That's the open question in NOTES.md.

Two freak rigs, one with `steering 1` and one with `fold 1`, kept `--find` busy on one or two slots until it was stopped at 400 s. No road rig did, so that isn't counted as a bug.

## 2027-01-08, of 2b493a5

The last review was mostly of `--find`, so this one looked hardest at drawn routes and the drawing. The bug that it found is still there, as no code has changed since.

### What was tried
- 1,500 random yards with drawn routes and six kinds of rig. Each was also turned, mirrored, moved up to 9 km and given in another order. No verdict changed. Seven yards had a row that differed, in its last digit.
- Small jogs along a leg and at its end, rounded waypoints before `park`, and traces with a few centimeters of noise.
- The drawing's marks and names, in rows that run either way, at coarse scales, and beside fences and posts.
- `--find` on 33 small yards: gates of 3 to 70 m, a booth or a lane at the gate, slots that only just fit, half-full and curbside slots, margins up to 2.5 m, and slots 9 km from the gate. It missed no slot that the rig fits in with its margin.
- `--find` on seven yards of 200 slots, some with a fence of 1,400 points or a road of 10 km. The slowest took 29 s.

### Bugs
Each plan below also needs this rig, and is run with no options.

```text
rig sleeper
  tractor wheelbase 6 width 2.5 front 1.2 rear 0.9 steering 42
  trailer wheelbase 12.5 width 2.6 front 0.9 rear 2.75 hitch 0.3 fold 75
```

**1. If a leg's last waypoint is close to the one before, the rig swerves off a route that's straight, and the verdict is wrong.** Here a rig backs straight into an angled slot. Its one waypoint is on the slot's center line, rounded to a tenth of a meter, which leaves it 4 cm to one side.

```text
margin 0.15
row A count 3 step 4.62,0 at 0,0 heading 60 length 17 width 4
entry in for A2 from @-15,-25.98 heading 240
  reverse @6.8,11.7 park
exit out for A2
  forward @-15,-25.98
```

- **The right answer** is `usable`. The route is never more than 4 cm from the center line, and with `reverse park` the rig has 0.68 m on each side. README.md says that the axle is steered toward a point on the route, and that rigs get past small jogs.
- **The program** says `FAILED at 7.5,1.0: tractor is too close to slot A3`, and calls A2 `unreachable`.

It can also pass a route that should fail:

```text
post lamp at 46,-0.8 radius 0.1
route lane from 0,0 heading east
  forward 40,0 40.02,0.01
```

- **The right answer** is `tractor hits post lamp`, since the route is straight to within 1 cm, and the post is in the cab's way. That's what it says with `forward 40,0`, and with `forward 40,0 40.02,0.01 50,0`.
- **The program** passes it, with 17.1° of steering and `0.81 post lamp`. A driver who followed that route would hit the post.
- With `fence wall -20,2.3 60,2.3` in place of the post, it says `tractor hits fence wall`, where `forward 40,0` clears the wall by 0.97 m.
- A trace of a truck that's slowing to a stop does the same. Of 100 straight traces down a 4 m lane, with up to 3 cm of noise and the last two points 10 cm apart, 58 failed. With those points 1 m apart, none did.

**2. The drawing can mark a trapped slot as usable, or a usable one as not.**

```text
fence yard 0,0 0,60 200,60 200,0
row A count 6 step 0,3.66 at 100,10 heading east length 17 width 3.66
entry in for A from @-25,0 heading west
  reverse park
exit out for A2,A3,A4,A5,A6
  forward @-30,0
```

- **The right answer** is that A1, which has no exit, is drawn with `-`, or isn't named. The legend says that `+` is a usable slot.
- **The program** draws `+++A1+++++`, and the whole row as `+`, though its summary rightly says that A1 is `trapped`. If it's A2 that has no exit, the usable A1 is drawn as `---A1-----`.
- That's at the default width, with ordinary slots, in a yard of 200 m. In one of 160 m the marks are right.

**3. A fence can cut a slot's name in the drawing, so that it reads as another slot's.** This one is small.

```text
fence yard 0,40 0,-18 105.03,-18 105.03,40
row A count 21 step 3.66,0 at 30,0 heading south length 17 width 3.66
```

- **The right answer** is that A21 is named whole or not at all, as it is when another name is in its way.
- **The program** ends the row with `A19A20-A2#`, so two slots are labeled A2. It did that in 20 of 180 rows of 10 to 39 slots that end within half a meter of a fence.

### For the owner to decide
Each of these keeps to README.md and NOTES.md, but could hurt a user.

1. **A parked rig's tractor isn't there for anyone else.** In a 17 m slot, the rig above is parked with its nose 5.6 m out in the aisle, but a full slot is blocked only up to its lines. So a through route 2.5 m in front of a row of them passes, with 1.17 m to spare. That's right only if every trailer is dropped.
2. **A route that doubles back fails where its leg starts, and not at the corner.** `forward 20,0 40,0 39.9,0 60,0` from 0,0 gives `FAILED at 0.0,0.0`, with no swept ground. In a long leg, nothing says which waypoint is wrong.
3. **A through route may go the wrong way through a one-way gate.** One that drives out by an `only in` gate passes, with no warning.
