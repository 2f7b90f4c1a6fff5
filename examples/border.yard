# A drop yard with a gate at each end. Row A is square to the aisle, and row B is angled.
margin 0.15

fence north 0,40 0,62 105,62 105,40
fence south 0,22 0,0 105,0 105,22
post lamp at 61,26 radius 0.1
parked reefer at 8,2 heading north length 16.2 width 2.6
parked flatbed at 74,46.5 heading 60 length 14.6 width 2.6

row A count 8 step 4,0 at 30,18 heading south length 17 width 4
row B count 6 step 5.66,0 at 40,47 heading 135 length 17 width 4

rig sleeper-53
  tractor wheelbase 6 width 2.5 front 1.2 rear 0.9 steering 42
  trailer wheelbase 12.5 width 2.6 front 0.9 rear 2.75 hitch 0.3 fold 75

rig daycab-40
  tractor wheelbase 4 width 2.5 front 1.2 rear 0.9 steering 45
  trailer wheelbase 9.5 width 2.6 front 0.9 rear 1.8 hitch 0.3 fold 75

route gate-to-gate from 0,31 heading east
  forward 105,31

# Drive past the slot, then back around into it. A point with @ is measured from the slot's mouth.
entry back-in for A from 0,34 heading east
  forward @32,16
  reverse @0,16 park

exit east-gate for A
  forward @0,22 @22,22 @34,16 105,34

entry back-in for B from 0,37 heading east
  forward @36,-10
  reverse radius 18 @10,-10 park

exit east-gate for B
  forward @15,-15 105,32
