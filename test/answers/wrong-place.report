== Rig sleeper ==

  12.5 |-----A4-------:::::::::::::::::::::::::
       |--------------
       |-----A3-------:::::::X:::::::::::::::::
       |-----A2-------.X:::::::::::::::::::::::
       |--------------
     0 |-----A1-------.......X:::::
       +---|---------|---------|---------|-----
           -12.5     0         12.5      25
A character is 1.25 m wide and 2.5 m tall.
: swept by a tractor    . swept only by trailers    X a maneuver failed here
# fence    O post    % parked trailer    + usable slot    - other slot

Slot  Maneuver      Steering  Hitch  Clearances (m)
A1    entry inside                   FAILED at 10.0,0.0: the rig starts in the slot
A2    entry short                    FAILED at 2.2,4.0: trailer doesn't end inside the slot
A3    entry in          0.0°   0.0°  0.68 slot A2, 0.68 slot A4
A3    exit short                     FAILED at 10.0,8.0: the rig doesn't get clear of the slot
A4    entry in          0.0°   0.0°  0.68 slot A3
A4    exit                           FAILED: the plan gives no exit

== Slots ==

Rig      Verdict       Count  Slots
sleeper  usable       0 of 4
sleeper  trapped      2 of 4  A3 A4
sleeper  unreachable  2 of 4  A1 A2
