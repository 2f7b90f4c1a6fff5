== Rig van ==

       |%%%%%%%%%%
     0 |+++++A+++++::::::::::::::::::O
       +|---------|---------|---------
        -16.5     0         16.5
A character is 1.65 m wide and 3.3 m tall.
: swept by a tractor    . swept only by trailers    X a maneuver failed here
# fence    O post    % parked trailer    + usable slot    - other slot

Slot  Maneuver  Steering  Hitch  Clearances (m)
A     entry in      0.0°         0.88 post lamp
A     exit out      0.0°         0.88 post lamp

== Rig sleeper ==

       |%%%%%%%%%%
     0 |-----A-----     .........::::X:
       +|---------|---------|---------|
        -16.5     0         16.5      33
A character is 1.65 m wide and 3.3 m tall.
: swept by a tractor    . swept only by trailers    X a maneuver failed here
# fence    O post    % parked trailer    + usable slot    - other slot

Slot  Maneuver  Steering  Hitch  Clearances (m)
A     entry in                   FAILED at 31.0,0.0: tractor hits post lamp

== Slots ==

Rig      Verdict       Count  Slots
van      usable       1 of 1  A
sleeper  usable       0 of 1
sleeper  unreachable  1 of 1  A
