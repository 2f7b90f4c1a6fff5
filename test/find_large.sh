#!/bin/sh
# Searches a yard of 200 slots. Two of its aisles are 20 m wide, and two are too narrow to back from.
set -eu

. "$(dirname "$0")/yards.sh"

new_yard open-street <<END
margin 0.15
fence yard 0,16 0,184 152,184 152,-18 0,-18 0,4
gate main at 0,10 heading east width 12
$sleeper
END

add_row() {
  echo "row $1 count 25 step 3.66,0 at 32,$2 heading $3 length 17 width 3.66" >> "$yard"
}

add_row A 0 south
add_row B 20 north
add_row C 54 south
add_row D 74 north
add_row E 108 south
add_row F 120 north
add_row G 154 south
add_row H 166 north

# In the narrow aisles, the slots at the ends of a row can be entered from the side.
expect_verdicts_in_time() {
  started=$(date +%s)
  expect_summary --find --summary <<END
Rig         Verdict           Count  Slots
sleeper-53  usable       108 of 200  $(slots 1 25 A B C D) E1 E25 F1 F25 G1 G25 H1 H25
sleeper-53  unreachable   92 of 200  $(slots 2 24 E F G H)
END
  [ $(($(date +%s) - started)) -lt 120 ] || fail 'the search took two minutes or more'
}

expect_verdicts_in_time

# The same goes if the rig has to start along a street.
new_yard fenced-street <<END
$(cat open-street.yard)
fence street -14,-100 -14,200
END
expect_verdicts_in_time
