== Rig van ==

       |           ################################################
       |           #        ::::::::::::::                        #
   8.5 |###########= ::::::::::      :::::::                      #
       |#  ::::::::=:::                 ::::                      =
       |#  ::::::::=                     ::::                     =
       |###########=                     ::::                     #
       |           #                     ::::                     #
     0 |           #                     -------                  #
       |           #                     -------                  #
       |           #                     --A--B-                  #
       |           #                     -------                  #
       |           #                     ----                     #
  -8.5 |           ################################################
       +-|---------|---------|---------|---------|---------|-------
         -8.5      0         8.5       17        25.5      34
A character is 0.85 m wide and 1.7 m tall.
: swept by a tractor    . swept only by trailers    X a maneuver failed here
# fence    = gate    O post    % parked trailer    + usable slot    - other slot

Slot  Maneuver         Steering  Hitch  Clearances (m)
A     entry found-van     35.4°         0.2 slot B
A     exit                              no exit found
B     entry                             no entry found

entry found-van for A from -5.3,6 heading 0
  forward 13.02,10.38 18.72,9.28 19.57,-2.18

== Slots ==

Rig  Verdict       Count  Slots
van  usable       0 of 2
van  trapped      1 of 2  A
van  unreachable  1 of 2  B
