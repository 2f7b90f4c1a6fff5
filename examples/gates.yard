# A yard with a way in at the west end and a way out at the east. It has no routes, so use --find.
margin 0.15

fence north 0,20 0,22 100,22 100,20
fence south 0,10 0,-18 100,-18 100,10
gate west at 0,15 heading east width 10 only in
gate east at 100,15 heading west width 10 only out
post lamp at 62,3 radius 0.1

row A count 8 step 3.66,0 at 36,0 heading south length 17 width 3.66

rig sleeper-53
  tractor wheelbase 6 width 2.5 front 1.2 rear 0.9 steering 42
  trailer wheelbase 12.5 width 2.6 front 0.9 rear 2.75 hitch 0.3 fold 75
