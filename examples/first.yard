# Three slots face an aisle, which has a lamp post in it.
margin 0.15
fence yard 0,22 0,0 80,0 80,22
post lamp at 41,26 radius 0.1
row A count 3 step 4,0 at 30,18 heading south length 17 width 4

rig semi
  tractor wheelbase 6 width 2.5 front 1.2 rear 0.9 steering 42
  trailer wheelbase 12.5 width 2.6 front 0.9 rear 2.75 hitch 0.3 fold 75

# Drive past the slot, and back round into it. A point with @ is measured from the slot's mouth.
entry back-in for A from 0,34 heading east
  forward @32,16
  reverse @0,16 park

exit pull-out for A
  forward @0,22 @35,22
