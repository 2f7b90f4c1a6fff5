# An exit fails if it ends with its nose in by a second gate.
# Options: --summary
rig sleeper
tractor wheelbase 6 width 2.5 front 1.2 rear 0.9 steering 42
trailer wheelbase 12.5 width 2.6 front 0.9 rear 2.75 hitch 0.3 fold 75
margin 0.15
fence north 120,25 120,70 0,70 0,-40 200,-40 200,10 177,10
fence south 153,10 120,10 120,13
gate main at 120,19 heading west width 12
gate side at 165,10 heading south width 24
row A count 2 step 0,5 at 25,14 heading west length 17 width 4
entry in for A from 150,19 heading east
reverse 90,19 @25,0 park
exit short-of-side for A1
forward @25,0 90,19 135,19 135,50 165,50 165,17.5
exit nose-in for A2
forward @25,0 90,19 135,19 135,50 165,50 165,17
