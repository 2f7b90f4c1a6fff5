# Trailer Swept Path Check

This command tells the manager of a trucking yard which parking slots each rig can get into and out of. You write a plan of the yard, with its fences, slots, rigs and routes. The command steers each rig along those routes, forward and in reverse, and reports the ground that it sweeps, how close it comes to things, and which slots it can use. If you give the yard's gates, it can also [find the routes](#finding-the-routes) for you.

## A first run

This plan is [examples/first.yard](examples/first.yard). Its lengths are in meters, and its angles in degrees.

```text
# Three slots face an aisle, which has a lamp post in it.
margin 0.15
fence yard 0,22 0,0 80,0 80,22
post lamp at 41,26 radius 0.1
row A count 3 step 4,0 at 30,18 heading south length 17 width 4

rig semi
  tractor wheelbase 6 width 2.5 front 1.2 rear 0.9 steering 42
  trailer wheelbase 12.5 width 2.6 front 0.9 rear 2.75 hitch 0.3 fold 75

# Drive past the slot, and back round into it. A point with @ is measured from the slot's mouth.
entry back-in for A from 0,34 heading east
  forward @32,16
  reverse @0,16 park

exit pull-out for A
  forward @0,22 @35,22
```

Build the command, and run it on that plan:

    stet build
    tmp/main examples/first.yard --width 70

It prints this report:

```text
== Rig semi ==

    42 |                                    :::::::::::::::.
       |                                 :::::::::::::::::::::::::::::::::
       |                               ::::::::::::..:::::::::::.
       |..........:::::::::::::::::::::::::::::::::::::::::::::::::::::::::
       |                               :::::::::...
    28 |                                ::::::::.
       |                                ::.::.::X
       |           #                    :: ::.::                            #
       |           #                    :: :: ::                            #
       |           #                   ++++++---                            #
    14 |           #                   ++++++---                            #
       |           #                   ++++++---                            #
       |           #                   A1+A2+A3-                            #
       |           #                   ++++++---                            #
       |           #                   ++++++---                            #
     0 |           ##########################################################
       +-|---------|---------|---------|---------|---------|---------|-------
         -14       0         14        28        42        56        70
A character is 1.4 m wide and 2.8 m tall.
: swept by a tractor    . swept only by trailers    X a maneuver failed here
# fence    O post    % parked trailer    + usable slot    - other slot

Slot  Maneuver       Steering  Hitch  Clearances (m)
A1    entry back-in     35.7°  49.6°  0.24 slot A2, 1.36 fence yard
A1    exit pull-out     27.9°  43.4°  0.25 slot A2, 1.36 fence yard
A2    entry back-in     35.7°  49.6°  0.24 slot A3, 0.48 slot A1, 1.36 fence yard
A2    exit pull-out     27.9°  43.4°  0.25 slot A3, 0.63 slot A1, 1.36 fence yard
A3    entry back-in     35.7°  49.6°  0.48 slot A2, 0.84 post lamp, 1.36 fence yard
A3    exit pull-out                   FAILED at 40.9,26.0: trailer is too close to post lamp

== Slots ==

Rig   Verdict   Count  Slots
semi  usable   2 of 3  A1 A2
semi  trapped  1 of 3  A3
```

The drawing shows the yard, with north at the top, and the ground that the rig swept. The table has a row for each maneuver. One that passes gives its largest steering and hitch angles, and its clearance from each obstacle that came within 2 m of the margin. If none did, it reads `all over` the margin plus 2 m. One that fails says where and why. Here the trailer comes too close to the lamp on its way out of A3.

The last section gives each slot one verdict for each rig:
- It's `usable` if an entry passes, and then an exit passes from where the rig stopped, both with every other slot full.
- It's `trapped` if the rig gets in but not out.
- It's `unreachable` if every entry fails.
- It's `untried` if it has no entry, or `--slot` left it out.

**In a plan with no gates, `usable` says nothing of the way from the street.** An entry need only start, and an exit end, clear of its slot, so even a slot in a closed pen can be `usable`. Give your [gates](#gates) to rule that out.

## Options

| Option | What it does |
|-|-|
| `--rig NAME` | It checks only that rig. |
| `--slot NAME` | It checks only that slot. The others stay full. |
| `--find` | It [searches for routes](#finding-the-routes) between the gates and the slots. |
| `--brief` | It gives only each maneuver's [tightest clearance](#brief-reports). |
| `--summary` | It prints only the last section. |
| `--width N` | It draws the yard about N characters wide. N is from 20 to 1,000, and is 100 by default. |

With no file, the plan is read from standard input. The exit code is 0 when there's a report, whatever it says, 1 for a mistake in the plan, 2 for a wrong option or an unreadable file, and 3 if output was lost. A closed pipe gives 141.

## Writing a plan

Start from the plan above, or from [examples/border.yard](examples/border.yard), which has two rigs and an angled row. Each line is a statement, and `#` begins a comment. Lengths are in meters and angles in degrees. A point P is `x,y`, with no space, where x runs east and y north. A heading H is `east`, `north`, `west`, `south`, or an angle counterclockwise from east. Labeled values can come in any order.

| Statement | What it gives |
|-|-|
| `margin M` | The least clearance that passes. Without it, a rig only has to avoid touching. |
| `fence NAME P P …` | A fence or a wall through those points. |
| `gate NAME at P heading H width W` | A gate. P is the middle of the opening, and H points into the yard. Add `only in` or `only out` if it's one-way. |
| `post NAME at P radius R` | A post. The radius may be 0. |
| `parked NAME at P heading H length L width W` | A parked trailer. P is the middle of one end, and H points to the other. |
| `slot NAME at P heading H length L width W` | A slot. P is the middle of its mouth, and H points into it. |
| `row NAME count N step DX,DY at P heading H length L width W` | Slots NAME1, NAME2 and so on, each a step from the last. |
| `rig NAME` | A combination. One `tractor` line follows, and then any number of `trailer` lines. |
| `tractor wheelbase B width W front F rear R steering A` | F and R are the overhangs beyond the axles. A is the steering lock. |
| `trailer wheelbase B width W front F rear R hitch D fold A` | B is from its kingpin or drawbar eye to its axle, and F is the overhang ahead of that hitch. The hitch is D ahead of the towing axle, or behind if D is negative. A is the largest hitch angle. A dolly counts as a trailer. |
| `route NAME from P heading H` | A drive that serves no slot. The rig starts straight, with the tractor's rear axle at P. |
| `entry NAME for A,B3 from P heading H` | The same, as a way into each of those rows and slots. |
| `exit NAME for A,B3` | A way out of them. |
| `forward P P …`, `reverse P P …` | A leg of the route, entry or exit above. Its corners are rounded to 12 m, or to `radius R`. |

In an entry or an exit, `@DX,DY` is a point that far east and north of the slot's mouth, so one route serves a whole row. A leg's last waypoint may be `park`, which is wherever centers this rig's trailers in the slot, coming in by the mouth. Every rig tries every route, so give a slot several if your rigs need different lines.

Forward waypoints are for the tractor's rear axle, and reverse ones for the last trailer's axle. A leg begins wherever that axle is. The steering rule is pure pursuit, which steers that axle toward a point on the route a few meters ahead. A drawn route isn't changed for a better line, so a failure means that this route fails, and another may not. A reverse turn needs a few meters of straight before it, to set the hitch angle.

An entry has to start with the whole rig clear of its slot, and end with every trailer inside it. Only a tractor that has no trailer has to fit there itself. An exit begins where the entry ended, and has to end clear of the slot. A `route`, which is also called a through route, is tried with every slot full.

### Gates

Gates tie a slot's routes to the street. In a plan that has any, each entry has to come in by a gate, and each exit has to leave by one. Give each gate a heading that points into the yard. [The rule for gates](#the-rule-for-gates) has the details.

A gate cuts no gap in a fence, so end the fence at its posts. Those have a radius of 0, and are in the way of every maneuver. An `only in` gate is also a fence to exits, and an `only out` gate to entries. All are reported as `gate NAME`, and a gate is drawn as `=`.

## Finding the routes

`--find` searches for an entry from a gate and an exit to one, for each rig and each slot that its drawn routes don't make `usable`. The plan needs a gate in and a gate out, which may be the same one.

    tmp/main examples/gates.yard --find --summary
    tmp/main examples/gates.yard --find --slot A3 --width 80

The second of those prints:

```text
== Rig sleeper-53 ==

       |             =########################################################=
  17.5 |             =                         :::::::::::::::::              =
       |             =                       :::::...:::::::::::::::::::::::::=::::::::
       |........:::::=:::::::::::::::        ::..:::::                        =       ::::::
       |             #           ..::::......:::::                            #
       |             #                :::::::::.        O                     #
     0 |             #                   ----++-----------                    #
       |             #                   ----++-----------                    #
       |             #                   A1A2A3A4A5A6-A7A8                    #
       |             #                   ----++-----------                    #
       |             #                   ----++-----------                    #
 -17.5 |             ##########################################################
       +---|---------|---------|---------|---------|---------|---------|---------|---------|
           -17.5     0         17.5      35        52.5      70        87.5      105       122.5
A character is 1.75 m wide and 3.5 m tall.
: swept by a tractor    . swept only by trailers    X a maneuver failed here
# fence    = gate    O post    % parked trailer    + usable slot    - other slot

Slot  Maneuver                Steering  Hitch  Clearances (m)
A3    entry found-sleeper-53     33.1°  48.7°  0.21 slot A4, 0.32 slot A2, 0.81 fence south, 0.81 gate west, 1.08 slot A1, 1.44 fence north
A3    exit found-sleeper-53      38.2°  51.8°  0.21 slot A4, 0.52 slot A2, 1.38 fence south, 1.67 gate east, 2.00 fence north

entry found-sleeper-53 for A3 from -7.5,12.14 heading 0
  forward 20.5,12.14 33.7,1.69 62.2,15.64 66.05,16.58
  reverse radius 25.2 49.6,10.62 47.19,8.84 44.67,4.24 43.35,0.43 park
exit found-sleeper-53 for A3
  forward 43.17,8.36 43.98,13.85 49.61,16.31 115.25,12.14

== Slots ==

Rig         Verdict   Count  Slots
sleeper-53  usable   1 of 8  A3
sleeper-53  untried  7 of 8  A1 A2 A4 A5 A6 A7 A8
```

The lines after the table can be pasted into the plan. There they pass for that rig without `--find`, with the same angles and clearances.

The search backs in from either side, drives forward into a slot where there's room, goes round the ends of rows, turns round in a dead end, and pulls up where one reverse won't do. An entry starts square to its gate or, where the street leaves no room for that, along the street from either side. No route changes gear more than six times. Each found route is driven and judged just as a drawn one is. If the rig gets in but no way out is found, the slot is `trapped`, and the table says `no exit found`. If no entry passes, it's `unreachable`, and the table says `no entry found`.

The same plan always gives the same report, and `--rig` and `--slot` don't change a checked slot's verdict or its found routes. On four cores, yards of 200 slots took from 2 to about 50 seconds for a rig.

It has two limits:
- **The search can miss a way that exists.** `unreachable` and `trapped` mean that it found none. That's likeliest where there's next to no room to spare, or where several trailers have to be backed.
- **Ground outside the gates is open unless it's fenced.** A route may swing wide out there, or go back out to turn round. So fence the street, and anything else that a rig must keep off.

## Fine points

### Steering
A step that needs more than full lock fails. So a leg that sets off at an angle can fail even on open ground, as one 27° from the tractor's heading does with a 42° lock. A first waypoint straight ahead helps.

Waypoints in a leg's last 10 m that are all within 15 cm of one straight run to its end are taken to be on that run. So a rounded waypoint just before `park`, or the trace of a truck that's slowing to a stop, doesn't swing the rig. In a leg that ends in a curve, that goes for the last meter.

### Clearances
No part of a rig moves more than 4 cm in a step. Half of that is taken off every clearance, to cover the movement between steps, so a clearance may read up to about 3 cm low.

A full slot holds a dropped trailer, with no tractor out in the aisle. It's blocked only up to its lines.

A rig can also hit itself, as in `trailer 1 hits trailer 3`. Both bodies move between steps, so they hit at the first step at which they're 4 cm apart or less. The margin doesn't apply between them, and they're never listed as clearances. That check has two limits:
- Bodies that are hitched directly together aren't tested against each other. They're left to their `fold`.
- A plan doesn't give heights. So a pair that's within 4 cm, or overlaps, when the rig stands straight is taken to be built to pass one over the other, and is never tested. The rig's other pairs still are.

### The rule for gates
In a plan with gates, an entry starts with the whole rig on the outer side of some gate's line, and the tractor's rear axle comes in between that gate's posts. In an exit that axle goes out between a gate's posts, and the whole rig ends on its outer side. Of all the times that the axle passes between any gate's posts, that has to be an entry's first, or an exit's last. So a rig may back in and then go out again, but can't just nose out and end in a wing of the yard. Nor may it start or end with its nose or a trailer in by another gate. A maneuver that breaks any of this, and has no other failure, fails at its end with `the rig doesn't come in by a gate` or `the rig doesn't leave by a gate`. Through routes needn't use one.

Any gate, even an inner one, counts as the way to the street. So a slot behind a customs check can be `usable` by routes that start and end just outside that check.

### The drawing
In the drawing, a character that several slots share is `+` only if all of them are usable. A slot's name is written whole or left out, and a larger `--width` makes room for more.

### Brief reports
`--brief` makes the table short enough to print. A maneuver that passes gives only its tightest clearance, which is the one that it would list first, so A3's entry in the first report reads `0.4 slot A2`. If nothing is near, a margin of 0.3 gives `all over 2.3`. Both are rounded down to a tenth of a meter, and not to the nearest, so that you're never told of more room than there is. A row can therefore read less than the margin, or `0.0`, though its maneuver passed. The rest of the report is the same, and `--brief` goes with any other option.

## What's proved, and what's tested

How maneuvers and slots are judged is proved for every plan. If a slot is called `usable`, the rig was stepped in and out again within its limits, and kept the margin at every step. The geometry that those proofs rest on is only tested. So are reading the plan, steering the rig, searching for routes and printing the report. To run all the checks, use `stet prove --thorough` and then `stet test --thorough --scripts`.

### Proved
The proofs begin with a plan that has been read, and end with the values that go into the report. "Room" is the gap that's measured at a step, less 2 cm. "The driver" is the steering rule.

- **Limits.** No step is past the steering lock or a hitch's limit, and each is rolled from where the last one ended. A maneuver passes only if the driver was given all its legs in order, just as they're written, and never gave up or had a step refused.
- **Clearance.** In a maneuver that passes, every body has room from every obstacle at every step, and at least the margin.
- **A rig's own bodies.** In a maneuver that passes, no two that are tested against each other are within 4 cm at any step. If a rig is said to hit itself, the two that are named are such a pair, and were that close. The report is of the first such hit, names the pair nearest the front, and places it at the tractor's rear axle. No later failure is reported instead.
- **What's listed.** Each obstacle that comes within 2 m of the margin is listed once, with no more room than the rig had. The first is one that the rig came closest to, to the millimeter, and it's the one that a brief row names.
- **Slots.** An entry that passes starts with the whole rig clear of its slot, and ends with every trailer inside it, or the tractor if there's no trailer. An exit that passes ends with the whole rig clear.
- **Gates.** In a plan with gates, an entry passes only if the rig starts behind the line of a gate that's open inward, and the tractor's rear axle comes in between its posts. An exit passes only if that axle goes out between the posts of a gate that's open outward, and the rig ends behind its line. That axle passes no gate earlier in the entry, or later in the exit, and the rig doesn't start or end partly in by another gate. Entries keep the margin from `only out` gates, and exits from `only in` gates.
- **Why a maneuver fails.** Either the driver gave up, or the fault is real: the rig started or ended in the wrong place, used no gate, hit itself, or had too little room from an obstacle, a full slot or a gate that's closed to it. A step is refused for steering exactly when its arc needs more than the lock.
- **Usable slots.** Each slot gets one verdict, from its own entries and exits. It's `usable` exactly when an entry passed, and so did an exit from just where that entry ended. Both kept the plan's margin from every fence, post and parked trailer, and from every other slot, and in neither did the rig hit itself. Both kept the rule for gates above. All of that holds for found routes too.
- **`--find`** searches for a slot that's being checked just if the rig's drawn routes don't make it `usable`, and then never leaves it `untried`. What it proposes is tried as drawn routes are, and never makes a verdict worse. Nothing is proved of the search itself.
- **Through routes** are each tried by each rig that's checked, unless `--slot` is given. They pass only if they keep the plan's margin from every fence, post, parked trailer and slot.
- **The summary.** Each rig's rows are made from that rig's verdicts, with each slot once, under its own verdict.
- **`--rig` and `--slot`** take nothing out of the yard, and don't change its margin. The rigs that are checked are just those that were asked for.

### Where the proofs stop
- **They don't say that a rig gets to or from the street.** It's only tested, on yards of random shapes, that the rule for gates makes a rig start and end outside a yard that's fenced all round. That needs every gate to be in that fence, and to point into the yard.
- **One fact of geometry is assumed** wherever room from an obstacle is promised: if no corner of a body moves 4 cm, its gap to an obstacle shrinks by no more than 4 cm. It's tested at that limit, and on driven tracks.
- **They speak of the steps.** That 2 cm covers the movement between two steps is only tested, against steps ten times as fine, on driven tracks with each kind of obstacle. So is the 4 cm between a rig's own bodies.
- **They use the program's own geometry** for a body's outline, the gap between two shapes, whether one is inside another or within 4 cm of it, which side of a gate a rig is on, whether it stands partly in one, whether a step passes between its posts, and how far a corner has moved. A slip there would leave them true, so tests check those against separate calculations.
- **They don't say that the driver steers well.** It's only tested that it follows the waypoints to the end of each leg, and doesn't give up on a route that it should finish.
- They say nothing about a run that crashes or never ends.

### Checked at run time
- That no corner of any body moves 4 cm is checked on every step, and the program stops if one does. Tests with rigs of the most extreme sizes that a plan may give have never made it stop.
- So is the limit of six gear changes, on each route that's found.
- So are the indexes and integer arithmetic that aren't proved safe.

### Only tested
- The way that rigs move is compared with the known answers for a circle and a tractrix. Tests also check that no wheel slides and no hitch parts.
- The steering rule, and where `park` stops, are tested on sample routes. Random road rigs of up to three trailers settle onto a straight route in either gear, and a truck and a semi get past small jogs. A semi keeps within 30 cm of a straight leg of 20 to 40 m whose last waypoints are up to 5 cm off it, however close they are.
- Tests cover reading the plan, which includes checking the range of each number, making posts of a gate's ends, and refusing slots that overlap.
- Tests check that the options leave the right routes to be tried, and the right slots to be searched for. That's all of them, or just one slot's with `--slot`.
- What the search finds, and how long it takes, is tested on the yards in test/find.sh, test/find_streets.sh and test/find_large.sh. Those scripts also check that a search gives the same report each time, and the same routes with `--slot`.
- Tests check that found lines give the same rows when they're pasted in. A found route is read back from its lines before it's tried.
- Tests cover the printed report: its tables, their rounding, the summary's counts, the peak angles, and, beyond what's said above, which failure comes first and where. On random plans, its verdicts and clearances are compared with those of a model that has its own geometry (src/model.tests), and so are the hits of random rigs on themselves.
- Tests check that `--brief` rounds down, and changes nothing but the clearances of maneuvers that pass. The proofs about maneuvers and verdicts hold with it as without it.
- Tests cover the drawing, including the marks of slots that share a character, and that names are whole.
- The plans in test/answers/ have to give the reports beside them, to the letter. So do the examples on this page.
