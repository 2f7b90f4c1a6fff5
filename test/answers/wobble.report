== Rig sleeper ==

       |#########################################
     0 |   .......:::::::::::::::::::::::::
       +|---------|---------|---------|---------|
        -20       0         20        40        60
A character is 2 m wide and 4 m tall.
: swept by a tractor    . swept only by trailers    X a maneuver failed here
# fence    O post    % parked trailer    + usable slot    - other slot

Slot  Maneuver      Steering  Hitch  Clearances (m)
-     route wobble      0.0°   0.0°  1.68 fence wall
-     route turn       12.6°   8.1°  1.57 fence wall

== Slots ==

Rig      Verdict   Count  Slots
sleeper  usable   0 of 0
