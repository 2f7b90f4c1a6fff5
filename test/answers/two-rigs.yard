# Only the shorter rig has room in front of the post.
# Options: --width 30
rig van
tractor wheelbase 4 width 2 front 1 rear 1.5 steering 40
rig sleeper
tractor wheelbase 6 width 2.5 front 1.2 rear 0.9 steering 42
trailer wheelbase 12.5 width 2.6 front 0.9 rear 2.75 hitch 0.3 fold 75
parked old at -2,4.5 heading west length 14 width 2.6
slot A at 0,0 heading west length 17 width 4
entry in for A from @25,0 heading east
reverse park
exit out for A
forward @25,0
post lamp at 31.005,0 radius 0.1
