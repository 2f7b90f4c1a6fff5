#!/bin/sh
# Searches yards that have little room outside their gates.
set -eu

. "$(dirname "$0")/yards.sh"

# The way out opens on a pocket that's too small for the rig. The yard's southeast wing is behind
# that gate's line, but a rig that ends there hasn't left.
new_yard pocket <<END
margin 0.15
fence north 0,26 0,70 120,70 120,25
fence south 0,14 0,-40 180,-40 180,10 120,10 120,13
fence lane 128,10 128,26 120,26
gate in at 0,20 heading east width 12 only in
gate out at 120,19 heading west width 12 only out
slot A at 50,0 heading south length 17 width 4
$sleeper
END
expect_summary --find --summary <<END
Rig         Verdict   Count  Slots
sleeper-53  usable   0 of 1
sleeper-53  trapped  1 of 1  A
END

# With a street in place of the pocket, the rig has to turn into that, though the wing is nearer.
new_yard wing <<END
$(sed 's/^fence lane .*/fence street 140,10 140,150/' pocket.yard)
END
expect_summary --find <<END
Rig         Verdict   Count  Slots
sleeper-53  usable   1 of 1  A
END
check_lines sleeper-53
tail -n 1 lines | awk -F '[ ,]' '{ exit !($(NF - 1) > 120 && $NF > 10) }' ||
  fail "the exit doesn't end in the street"

# The street is 14 m wide and the rig is 22 m long, so it can't start square to the gate.
new_yard narrow-street <<END
margin 0.15
fence yard 0,30 0,50 120,50 120,-18 0,-18 0,10
fence street -14,-60 -14,90
gate main at 0,20 heading east width 20
slot A at 50,0 heading south length 17 width 4
$sleeper
END
expect_summary --find --summary <<END
Rig         Verdict   Count  Slots
sleeper-53  usable   1 of 1  A
END
check_lines sleeper-53

# Makes a yard whose street runs north, on its west side. The arguments are its name, the street's
# width, the gate's heading, and any more lines. A gate that's at an angle is set back in the fence.
street_yard() {
  awk -v street="$2" -v width=20 -v heading="$3" 'BEGIN {
    east = width / 2 * sin(heading / 57.29578); north = width / 2 * cos(heading / 57.29578)
    x = east < 0 ? -east : east
    printf "fence north %f,%f 0,%f 0,190\n", x - east, 20 + north, 20 + north
    printf "fence south %f,%f 0,%f 0,-160\n", x + east, 20 - north, 20 - north
    printf "gate main at %f,20 heading %f width %f\n", x, heading, width
    printf "fence street %f,-160 %f,190\n", -street, -street
  }' > frontage
  new_yard "$1" <<END
$(cat frontage)
margin 0.15
fence yard 0,50 120,50 120,-18 0,-18
slot A at 50,0 heading south length 17 width 4
$sleeper
$4
END
}

# The slot has to be usable, by an entry that starts with this heading.
expect_start() {
  expect_summary --find <<END
Rig         Verdict   Count  Slots
sleeper-53  usable   1 of 1  A
END
  grep -qE "^entry .* heading $1\$" printed ||
    fail "the heading isn't $1 in $(grep '^entry' printed)"
}

# In a street of any width, and with either end of it closed, the rig comes from the other end.
for street in 6 10 14 22; do
  street_yard "closed-north-$street" "$street" 0 "fence closed -$street,32 0,32"
  expect_start 90
  street_yard "closed-south-$street" "$street" 0 "fence closed -$street,8 0,8"
  expect_start -90
done

# It starts along the street even if the gate is at an angle to that.
for heading in 15 -30 45; do
  street_yard "gate-at-$heading" 10 "$heading" ''
  expect_start '-?90'
  check_lines sleeper-53
done

# Where there's room, it still starts square.
street_yard wide-street 23 0 ''
expect_start 0
