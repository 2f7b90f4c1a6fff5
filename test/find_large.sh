#!/bin/sh
# Searches a yard of 200 slots. Two of its aisles are 20 m wide, and two are too narrow to back from.
set -eu

cat > yard <<'END'
margin 0.15
fence yard 0,16 0,184 152,184 152,-18 0,-18 0,4
gate main at 0,10 heading east width 12
rig sleeper-53
  tractor wheelbase 6 width 2.5 front 1.2 rear 0.9 steering 42
  trailer wheelbase 12.5 width 2.6 front 0.9 rear 2.75 hitch 0.3 fold 75
END

add_row() {
  echo "row $1 count 25 step 3.66,0 at 32,$2 heading $3 length 17 width 3.66" >> yard
}

add_row A 0 south
add_row B 20 north
add_row C 54 south
add_row D 74 north
add_row E 108 south
add_row F 120 north
add_row G 154 south
add_row H 166 north

expect_verdicts_in_time() {
  started=$(date +%s)
  "$PROGRAM" yard --find --summary > out
  [ $(($(date +%s) - started)) -lt 120 ]

  # The slots at the ends of a row can be entered from the side.
  [ "$(grep ' usable ' out | grep -oE ' [A-D][0-9]+' | wc -l)" -eq 100 ]
  [ "$(grep ' unreachable ' out | grep -oE ' [E-H][0-9]+' | wc -l)" -eq 92 ]
}

expect_verdicts_in_time

# The same goes if the rig has to start along a street.
echo 'fence street -14,-100 -14,200' >> yard
expect_verdicts_in_time
