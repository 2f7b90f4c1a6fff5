#!/bin/sh
# Runs the built program on a yard of 1,000 slots, in which one thin post blocks one slot.
set -eu

cat > yard <<'END'
post rebar at 200,-5 radius 0
rig long
  tractor wheelbase 6 width 2.5 front 1.2 rear 0.9 steering 42
  trailer wheelbase 12.5 width 2.6 front 0.9 rear 2.75 hitch 0.3 fold 75
END

y=0
for row in A B C D E F G H I J; do
  cat >> yard <<END
row $row count 100 step 4,0 at 0,$y heading south length 17 width 4
entry in for $row from -20,$((y + 16)) heading east
  forward @32,16
  reverse @0,16 park
exit out for $row
  forward @0,22 450,$((y + 22))
END
  y=$((y + 45))
done

"$PROGRAM" yard > out
grep -q '^long  usable  *999 of 1000 ' out
grep -q '^long  unreachable  *1 of 1000  A51$' out
