#!/bin/sh
# Searches yards that have little room outside their gates.
set -eu

. "$(dirname "$0")/searching.sh"

# The way out opens on a pocket that's too small for the rig. The yard's southeast wing is behind
# that gate's line, but a rig that ends there hasn't left.
cat > yard <<END
margin 0.15
fence north 0,26 0,70 120,70 120,25
fence south 0,14 0,-40 180,-40 180,10 120,10 120,13
fence lane 128,10 128,26 120,26
gate in at 0,20 heading east width 12 only in
gate out at 120,19 heading west width 12 only out
slot A at 50,0 heading south length 17 width 4
$sleeper
END
expect_summary <<END
Rig         Verdict   Count  Slots
sleeper-53  usable   0 of 1
sleeper-53  trapped  1 of 1  A
END

# With a street in place of the pocket, the rig has to turn into that, though the wing is nearer.
sed 's/^fence lane .*/fence street 140,10 140,150/' yard > wider
mv wider yard
check_lines sleeper-53
grep -q 'usable   1 of 1' found
tail -n 1 lines | awk -F '[ ,]' '{ exit !($(NF - 1) > 120 && $NF > 10) }'

# The street is 14 m wide and the rig is 22 m long, so it can't start square to the gate.
cat > yard <<END
margin 0.15
fence yard 0,30 0,50 120,50 120,-18 0,-18 0,10
fence street -14,-60 -14,90
gate main at 0,20 heading east width 20
slot A at 50,0 heading south length 17 width 4
$sleeper
END
expect_summary <<END
Rig         Verdict   Count  Slots
sleeper-53  usable   1 of 1  A
END
