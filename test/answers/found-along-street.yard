# The street is too narrow to start square, so the found entry starts along it.
# Options: --find --width 60
rig sleeper
tractor wheelbase 6 width 2.5 front 1.2 rear 0.9 steering 42
trailer wheelbase 12.5 width 2.6 front 0.9 rear 2.75 hitch 0.3 fold 75
margin 0.15
fence yard 0,29 0,40 100,40 100,-18 0,-18 0,11
fence street -12,-30 -12,70
fence closed -12,40 0,40
gate main at 0,20 heading east width 18
slot A at 50,0 heading south length 17 width 4
parked next at 54,0 heading south length 16 width 2.6
