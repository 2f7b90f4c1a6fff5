# The way out is too narrow for the van, and slot B is too short.
# Options: --find --brief --width 60
rig van
tractor wheelbase 4 width 2 front 1 rear 1.5 steering 40
margin 0.15
fence north 0,9 0,12 40,12 40,6.9
fence south 0,3 0,-9 40,-9 40,5.1
fence lane 0,3 -9,3 -9,9 0,9
gate west at 0,6 heading east width 6 only in
gate east at 40,6 heading west width 1.8 only out
slot A at 20,0 heading south length 8 width 3
slot B at 23,0 heading south length 6 width 3
