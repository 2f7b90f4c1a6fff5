# A waypoint 14 cm off the last run is straightened, and one 17 cm off is driven.
# Options: --width 40
rig sleeper
tractor wheelbase 6 width 2.5 front 1.2 rear 0.9 steering 42
trailer wheelbase 12.5 width 2.6 front 0.9 rear 2.75 hitch 0.3 fold 75
fence wall -20,3.005 60,3.005
route wobble from 0,0 heading east
forward 30,0 39.5,0.14 40,0
route turn from 0,0 heading east
forward 30,0 39.5,0.17 40,0
