# Each way in which the driver can fail a through route.
# Options: --width 40
rig sleeper
tractor wheelbase 6 width 2.5 front 1.2 rear 0.9 steering 42
trailer wheelbase 12.5 width 2.6 front 0.9 rear 2.75 hitch 0.3 fold 75
route sharp from 0,0 heading east
forward 10,10
route loop from 0,20 heading east
forward radius 9 20,20 20,38 2,38 2,0
route wrong-gear from 0,-12 heading east
reverse 20,-12
