# Trailer Swept Path Check

Steps tractors and trailers forward and backward through a yard plan. For each rig it draws the swept ground as text, and lists the clearances, the maneuvers that failed and the slots that it can use.

    stet build
    tmp/main examples/border.yard
    tmp/main examples/border.yard --rig sleeper-53 --slot A8 --width 80

The last of those prints:

```text
== Rig sleeper-53 ==

       |          #######################################################################
    60 |          #                          -   -                      %               #
       |          #                  ----------------------            %%               #
       |          #                    -B1-B2--B3--B4--B5--B6         %%                #
       |          #                      ----------------------      %%                 #
       |          #                        ---------- --- -------  %%                   #
    45 |          #                                                                     #
       |          #                                         ::::::::                    #
       |          #                                      :::::::::::::::                #
       |                                                :::::........:::::.
       |.........:::::::::::::::::::::::::::::::::::::::::::::::::::::::::::::::::::
    30 |                                                ::...
       |                                                ::.X
       |                                                ::.
       |          #                                     .:                              #
       |          #    %%            ----------------------                             #
    15 |          #    %%            ----------------------                             #
       |          #    %%            ----------------------                             #
       |          #    %%            A1-A2A3-A4-A5A6-A7-A8-                             #
       |          #    %%            ----------------------                             #
       |          #    %%            ----------------------                             #
     0 |          #######################################################################
       +|---------|---------|---------|---------|---------|---------|---------|---------|
        -15       0         15        30        45        60        75        90        105
A character is 1.5 m wide and 3 m tall.
: swept by a tractor    . swept only by trailers    X a maneuver failed here
# fence    O post    % parked trailer    + usable slot    - other slot

Slot  Maneuver        Steering  Hitch  Clearances (m)
A8    entry back-in      35.7°  49.6°  0.48 slot A7, 0.84 post lamp, 1.36 fence south
A8    exit east-gate                   FAILED at 61.0,26.0: trailer is too close to post lamp

== Slots ==

Rig         Verdict     Count  Slots
sleeper-53  usable    0 of 14
sleeper-53  trapped   1 of 14  A8
sleeper-53  untried  13 of 14  A1 A2 A3 A4 A5 A6 A7 B1 B2 B3 B4 B5 B6
```

A slot is `usable` if an entry passes, and then an exit passes from where the rig stopped, both with every other slot full. It's `trapped` if the rig gets in but not out, `unreachable` if every entry fails, and `untried` if it has no entry or `--slot` left it out.

With no file, the plan is read from standard input. The exit code is 0 when there's a report, whatever it says, 1 for a mistake in the plan, 2 for a wrong option or an unreadable file, and 3 if output was lost.

## Writing a plan

Start from [examples/border.yard](examples/border.yard). Each line is a statement, and `#` begins a comment. Lengths are in meters and angles in degrees. A point P is `x,y`, with no space, where x runs east and y north. A heading H is `east`, `north`, `west`, `south`, or an angle counterclockwise from east. Labeled values can come in any order.

| Statement | What it gives |
|-|-|
| `margin M` | The least clearance that passes. Without it, a rig only has to avoid touching. |
| `fence NAME P P …` | A fence or a wall through those points. |
| `post NAME at P radius R` | A post. The radius may be 0. |
| `parked NAME at P heading H length L width W` | A parked trailer. P is the middle of one end, and H points to the other. |
| `slot NAME at P heading H length L width W` | A slot. P is the middle of its mouth, and H points into it. |
| `row NAME count N step DX,DY at P heading H length L width W` | Slots NAME1, NAME2 and so on, each a step from the last. |
| `rig NAME` | A combination. One `tractor` line follows, and then any number of `trailer` lines. |
| `tractor wheelbase B width W front F rear R steering A` | F and R are the overhangs beyond the axles. A is the steering lock. |
| `trailer wheelbase B width W front F rear R hitch D fold A` | B is from its kingpin or drawbar eye to its axle, and F is the overhang ahead of that hitch. The hitch is D ahead of the towing axle, or behind if D is negative. A is the largest hitch angle. A dolly counts as a trailer. |
| `route NAME from P heading H` | A drive that serves no slot. The rig starts straight, with the tractor's rear axle at P. |
| `entry NAME for A,B3 from P heading H` | The same, as a way into each of those rows and slots. |
| `exit NAME for A,B3` | A way out of them. |
| `forward P P …`, `reverse P P …` | A leg of the route, entry or exit above. Its corners are rounded to 12 m, or to `radius R`. |

In an entry or an exit, `@DX,DY` is a point that far east and north of the slot's mouth, so one route serves a whole row. A leg's last waypoint may be `park`, which is wherever centers this rig's trailers in the slot, coming in by the mouth. Every rig tries every route, so give a slot several if your rigs need different lines.

Forward waypoints are for the tractor's rear axle, and reverse ones for the last trailer's axle. A leg begins wherever that axle is. The rule is pure pursuit: it steers that axle toward a point on the route a few meters ahead. It doesn't search for a better line, so a failure means that this route fails, and another may not. A reverse turn needs a few meters of straight before it, to set the hitch angle.

No part of a rig moves more than 4 cm in a step. Half of that is taken off every clearance, to cover the movement between steps, so a clearance may read up to about 3 cm low.

## What's proved, and what's tested

Proved:
- No step that a rig takes is past its steering lock or a hitch's limit. A maneuver fails if a step was refused, or if any clearance that was found is zero or under the margin.
- The search along a body's steps either finds it too close to an obstacle, or reports a clearance at least 2 cm below the measured gap at every step, including those it skips. That assumes that a gap shrinks by at most 4 cm a step.
- Each slot has one verdict. The rule for it says `usable` exactly when an entry passed and so did an exit that began where that entry ended.
- Every entry and exit is given all the other slots as obstacles, and the plan's margin.

Only tested:
- How rigs move, against the known answers for a circle and a tractrix, and that no corner moves more than 4 cm in a step.
- The gaps between shapes, against a search of all directions, and clearances, against steps ten times as fine.
- That each body is checked against each obstacle, and that a rig really ends inside its slot and then leaves it.
- That each slot gets the rule's verdict on its own maneuvers, and that through routes meet full slots too.
- The steering rule, reading the plan, refusing slots that overlap, the drawing, and the report with its counts.

Indexes and integer arithmetic that aren't proved safe are checked at run time.
