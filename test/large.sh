#!/bin/sh
# Runs the built program on a yard of 1,000 slots, in which one thin post blocks one slot.
set -eu

. "$(dirname "$0")/yards.sh"

new_yard thousand-slots <<END
post rebar at 200,-5 radius 0
$sleeper
END

y=0
for row in A B C D E F G H I J; do
  cat >> "$yard" <<END
row $row count 100 step 4,0 at 0,$y heading south length 17 width 4
entry in for $row from -20,$((y + 16)) heading east
  forward @32,16
  reverse @0,16 park
exit out for $row
  forward @0,22 450,$((y + 22))
END
  y=$((y + 45))
done

usable="$(slots 1 50 A) $(slots 52 100 A) $(slots 1 100 B C D E F G H I J)"
expect_summary <<END
Rig         Verdict            Count  Slots
sleeper-53  usable       999 of 1000  $usable
sleeper-53  unreachable    1 of 1000  A51
END
