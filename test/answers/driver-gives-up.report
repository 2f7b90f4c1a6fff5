== Rig sleeper ==

       |                   :::
    39 |                   :::::::
       |                      :X::::
       |                      ...::::
       |                     .....:::
       |                    ......:::
    26 |                    .....::::
       |                  ......::::
       |..........:::::::::::::::::
       |
       |
    13 |
       |
       |
       |
       |
     0 |..........:X::::::
       |
       |
       |
       |
   -13 |..........:X::::::
       +-|---------|---------|-------
         -13       0         13
A character is 1.3 m wide and 2.6 m tall.
: swept by a tractor    . swept only by trailers    X a maneuver failed here
# fence    O post    % parked trailer    + usable slot    - other slot

Slot  Maneuver          Steering  Hitch  Clearances (m)
-     route sharp                        FAILED at 0.0,0.0: needs 54.8° of steering or more, and has 42.0°
-     route loop                         FAILED at 16.1,36.5: trailer folds past 75.0°
-     route wrong-gear                   FAILED at 0.0,-12.0: the route doubles back, or is in the wrong gear

== Slots ==

Rig      Verdict   Count  Slots
sleeper  usable   0 of 0
