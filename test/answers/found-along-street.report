== Rig sleeper ==

       |#
       |#
       |#
    57 |#
       |#
       |#
       |#
       |############################################################
    38 |#   ..#                                                    #
       |#   ..#                              ::                    #
       |#   ..=  ::::                        ::                    #
       |#   :.=::::::::::                 :::::                    #
       |#   ::=:........::::            :::::                      #
    19 |#   ::=....       .::::        :::..::                     #
       |#   ::=::::....      .::::.    ::...::                     #
       |#  ::.=::::::::::::.    .:::::: ::.:::                     #
       |#  :..#          .:::::::::..:::::::::                     #
       |# ::. #                   :::::::::::                      #
     0 |#::.. #                       ..++%%                       #
       |#::.. #                        .++%%                       #
       |#:::  #                         A+%%                       #
       |# ::  #                         ++%%                       #
       |#  :: #                         ++%%                       #
   -19 |#   : ######################################################
       |#
       |#
       |#
       +------|---------|---------|---------|---------|---------|---
              0         19        38        57        76        95
A character is 1.9 m wide and 3.8 m tall.
: swept by a tractor    . swept only by trailers    X a maneuver failed here
# fence    = gate    O post    % parked trailer    + usable slot    - other slot

Slot  Maneuver             Steering  Hitch  Clearances (m)
A     entry found-sleeper     39.2°  55.2°  0.83 parked trailer next, 0.87 fence closed, 0.98 fence yard, 0.98 gate main
A     exit found-sleeper      40.5°  47.1°  0.27 fence yard, 0.27 gate main, 0.93 parked trailer next, 1.79 fence street

entry found-sleeper for A from -3.03,24.16 heading -90
  forward -2.09,20.31 3.01,14.51 60.18,-0.18 55.88,18.08 58.67,28.46
  reverse 50.74,11.66 50.19,8.04 park
exit found-sleeper for A
  forward 48.12,5.93 4.41,33.32 -8.81,-0.38 -5.3,-11.17

== Slots ==

Rig      Verdict   Count  Slots
sleeper  usable   1 of 1  A
