#!/bin/sh
# Searches real yards with the built program, which is much quicker at it than a test's build.
set -eu

. "$(dirname "$0")/yards.sh"

# Only A1's drawn routes make it usable.
new_yard drawn-routes <<END
margin 0.15
fence north 0,26 0,32 120,32 120,26
fence south 0,14 0,-18 120,-18 120,14
gate west at 0,20 heading east width 12 only in
gate east at 120,20 heading west width 12 only out
row A count 8 step 4,0 at 36,0 heading south length 17 width 4
$sleeper
entry by-gate for A1,A2,A3,A4 from -8,20 heading east
  forward 6,20 22,24.1 @38.7,24.1
  reverse radius 12.7 @0.4,22.9 @0,-2.4 park
exit by-gate for A1,A5,A6,A7
  forward radius 13.2 @-0.2,23.9 @15.9,26.1 108,20 144,20
exit to-aisle for A2
  forward radius 13.2 @-0.2,23.9 @15.9,26.1 105,20
exit half-out for A3
  forward radius 13.2 @-0.2,23.9 @15.9,26.1 108,20 128,20
exit wrong-way for A4
  forward radius 13.2 @0.2,23.9 @-15.9,26.1 12,20 -24,20
entry from-aisle for A5 from 20,24.1 heading east
  forward @38.7,24.1
  reverse radius 12.7 @0.4,22.9 @0,-2.4 park
entry nose-over for A6 from -6,20 heading east
  forward 6,20 22,24.1 @38.7,24.1
  reverse radius 12.7 @0.4,22.9 @0,-2.4 park
entry wrong-way for A7 from 128,20 heading west
  forward 114,20 98,24.1 @-38.7,24.1
  reverse radius 12.7 @-0.4,22.9 @0,-2.4 park
END
expect_summary --find --summary <<END
Rig         Verdict   Count  Slots
sleeper-53  usable   8 of 8  A1 A2 A3 A4 A5 A6 A7 A8
END
check_lines sleeper-53

# Narrow slots, in an aisle of 22 m.
new_yard narrow-slots <<END
margin 0.15
fence north 0,20 0,22 100,22 100,20
fence south 0,10 0,-18 100,-18 100,10
gate west at 0,15 heading east width 10 only in
gate east at 100,15 heading west width 10 only out
row A count 4 step 3.66,0 at 36,0 heading south length 17 width 3.66
$sleeper
END
expect_summary --find --summary <<END
Rig         Verdict   Count  Slots
sleeper-53  usable   4 of 4  A1 A2 A3 A4
END
check_lines sleeper-53

# The report is the same each time, and a slot gets the same routes when it's searched for alone.
report --find | diff found - || fail 'a second search gives another report'
report --find --slot A3 > alone
found_lines alone > lines_alone
awk '/^e/ { is_ours = $4 == "A3" } is_ours' lines | diff - lines_alone ||
  fail 'A3 gets other routes with --slot'

# Row C is round the end of a fence.
new_yard round-a-fence <<END
margin 0.15
fence yard 0,20 0,90 100,90 100,0 0,0 0,8
fence middle 0,45 60,45
gate main at 0,14 heading east width 12
post lamp at 80,45 radius 0.1
row B count 3 step 4,0 at 50,28 heading north length 17 width 4
row C count 3 step 4,0 at 50,62 heading south length 17 width 4
$sleeper
END
expect_summary --find --summary <<END
Rig         Verdict   Count  Slots
sleeper-53  usable   6 of 6  B1 B2 B3 C1 C2 C3
END
check_lines sleeper-53

# The way out is too narrow for the sleeper, one slot is too short, and one is in a pen.
new_yard narrow-exit <<END
margin 0.15
fence north 0,26 0,32 100,32 100,21.4
fence south 0,14 0,-18 100,-18 100,18.6
gate west at 0,20 heading east width 12 only in
gate east at 100,20 heading west width 2.8 only out
slot long at 36,0 heading south length 17 width 4
slot short at 40,0 heading south length 12 width 4
fence pen 70,-18 70,3 80,3 80,-18
slot penned at 75,0 heading south length 17 width 4
$van
$sleeper
END
expect_summary --find --summary <<END
Rig         Verdict       Count  Slots
van         usable       2 of 3  long short
van         unreachable  1 of 3  penned
sleeper-53  usable       0 of 3
sleeper-53  trapped      1 of 3  long
sleeper-53  unreachable  2 of 3  short penned
END

# Two gates, and two slots of which one is too short. --brief makes no difference to a summary.
new_yard short-slot <<END
margin 0.15
fence north 0,20 0,26 100,26 100,20
fence south 0,10 0,-18 100,-18 100,10
gate west at 0,15 heading east width 10 only in
gate east at 100,15 heading west width 10 only out
slot long at 36,0 heading south length 17 width 4
slot short at 40,0 heading south length 12 width 4
$sleeper
END
expect_summary --find --summary --brief <<END
Rig         Verdict       Count  Slots
sleeper-53  usable       1 of 2  long
sleeper-53  unreachable  1 of 2  short
END
check_lines sleeper-53

# A double pulls through.
new_yard double <<END
margin 0.15
fence north 0,20 0,84 90,84 90,76
fence south 0,8 0,0 90,0 90,64
gate west at 0,14 heading east width 12 only in
gate east at 90,70 heading west width 12 only out
row P count 3 step 4.5,0 at 40,32 heading north length 22 width 4.5
rig double
  tractor wheelbase 4 width 2.5 front 1.2 rear 0.9 steering 45
  trailer wheelbase 7 width 2.6 front 0.9 rear 0.8 hitch 0.3 fold 75
  trailer wheelbase 2.2 width 2.4 front 0 rear 0.5 hitch -0.9 fold 75
  trailer wheelbase 7 width 2.6 front 0.9 rear 0.8 hitch 0 fold 75
END
expect_summary --find --summary <<END
Rig     Verdict   Count  Slots
double  usable   3 of 3  P1 P2 P3
END
check_lines double
! grep reverse lines || fail 'the double backs'

# The last slot of a dead end can only be backed into from the far side.
new_yard last-slot <<END
margin 0.15
fence yard 0,22 0,34 82,34 82,-18 0,-18 0,10
gate main at 0,16 heading east width 12
row A count 12 step 4,0 at 28,0 heading south length 17 width 4
$van
$sleeper
END
expect_summary --find --summary --rig sleeper-53 --slot A12 <<END
Rig         Verdict     Count  Slots
sleeper-53  usable    1 of 12  A12
sleeper-53  untried  11 of 12  A1 A2 A3 A4 A5 A6 A7 A8 A9 A10 A11
END
check_lines sleeper-53

# With no room to turn outside, the rig has to turn round in the dead end, which is 26 m wide.
new_yard turn-round <<END
margin 0.15
fence yard 0,18 0,26 82,26 82,-18 0,-18 0,8 -30,8 -30,18 0,18
gate main at 0,13 heading east width 10
row A count 4 step 4,0 at 64,0 heading south length 17 width 4
parked block at 0,-9 heading east length 62 width 18
$sleeper
END
expect_summary --find --summary <<END
Rig         Verdict   Count  Slots
sleeper-53  usable   4 of 4  A1 A2 A3 A4
END

# One reverse won't do in an aisle of 18 m.
new_yard pull-up <<END
margin 0.15
fence north 0,13 0,18 120,18 120,13
fence south 0,5 0,-19 120,-19 120,5
gate west at 0,9 heading east width 8 only in
gate east at 120,9 heading west width 8 only out
row A count 5 step 3.66,0 at 45,0 heading south length 17 width 3.66
$sleeper
END
expect_summary --find <<END
Rig         Verdict   Count  Slots
sleeper-53  usable   5 of 5  A1 A2 A3 A4 A5
END
check_lines sleeper-53
awk '/^e/ { is_ours = $1 == "entry" && $4 == "A3" } is_ours && /reverse/' lines > reverses
[ "$(wc -l < reverses)" -gt 1 ] || fail "A3's entry doesn't pull up"

# A yard far from the origin, with an angled row, and a gate that isn't square to the axes.
new_yard far-and-angled <<END
margin 0.3
fence yard -5003,7004 -5000,7040 -4900,7040 -4900,6970 -5000,6970 -4997,6996
gate skew at -5000,7000 heading 36.87 width 10
row B count 4 step 5.66,0 at -4950,6990 heading 225 length 17 width 4
$sleeper
END
expect_summary --find <<END
Rig         Verdict   Count  Slots
sleeper-53  usable   4 of 4  B1 B2 B3 B4
END
check_lines sleeper-53
[ "$(grep -c '^entry .* heading 36.87$' lines)" -eq 4 ] || fail "an entry doesn't start square"

# A triple pulls through, and goes round the row and back to its gate.
new_yard triple <<END
margin 0.15
fence yard 0,26 0,44 120,44 120,-80 0,-80 0,14
gate main at 0,20 heading east width 12
row A count 3 step 4.5,0 at 60,0 heading south length 31 width 4.5
rig triple
  tractor wheelbase 4 width 2.5 front 1.2 rear 0.9 steering 45
  trailer wheelbase 7 width 2.6 front 0.9 rear 0.8 hitch 0.3 fold 75
  trailer wheelbase 2.2 width 2.4 front 0 rear 0.5 hitch -0.9 fold 75
  trailer wheelbase 7 width 2.6 front 0.9 rear 0.8 hitch 0 fold 75
  trailer wheelbase 2.2 width 2.4 front 0 rear 0.5 hitch -0.9 fold 75
  trailer wheelbase 7 width 2.6 front 0.9 rear 0.8 hitch 0 fold 75
END
expect_summary --find <<END
Rig     Verdict   Count  Slots
triple  usable   3 of 3  A1 A2 A3
END
check_lines triple
