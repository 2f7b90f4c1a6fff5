# Entries and exits that start or end in the wrong place.
# Options: --width 40
rig sleeper
tractor wheelbase 6 width 2.5 front 1.2 rear 0.9 steering 42
trailer wheelbase 12.5 width 2.6 front 0.9 rear 2.75 hitch 0.3 fold 75
row A count 4 step 0,4.005 at 0,0 heading west length 17 width 4
entry inside for A1 from @10,0 heading east
reverse park
entry short for A2 from @25,0 heading east
reverse @-10,0
entry in for A3,A4 from @25,0 heading east
reverse park
exit short for A3
forward @10,0
