# What the scripts that search for routes share.

sleeper='rig sleeper-53
  tractor wheelbase 6 width 2.5 front 1.2 rear 0.9 steering 42
  trailer wheelbase 12.5 width 2.6 front 0.9 rear 2.75 hitch 0.3 fold 75'

# Searches the file yard with these options. The summary's rows have to be those on standard input.
expect_summary() {
  { printf '== Slots ==\n\n'; cat; } > expected
  "$PROGRAM" yard --find --summary "$@" > summary
  diff expected summary
}

# Searches the file yard for one rig, and checks what holds of every search.
check_lines() {
  "$PROGRAM" yard --find --rig "$1" > found
  grep -E '^(entry|exit|  forward|  reverse) ' found > lines

  # Pasted in, the lines give each row of the table again.
  cat yard lines | "$PROGRAM" --rig "$1" | tr -s ' ' > pasted
  grep -E "^[^ ]+ +(entry|exit) found-$1 " found | tr -s ' ' > rows
  [ "$(wc -l < rows)" -eq "$(grep -c '^e' lines)" ]
  [ -z "$(grep FAILED rows)$(grep -vxFf pasted rows)" ]

  # No route has more than seven legs.
  awk '/^e/ { legs = 0 } /^ / && ++legs > 7 { exit 1 }' lines

  # With --brief, a row that passes keeps its first clearance, less a digit. Nothing else changes.
  sed -E '/FAILED/!s/(°  +(all over )?[0-9]+\.[0-9])[0-9]([^,]*).*/\1\3/' found > shortened
  "$PROGRAM" yard --find --rig "$1" --brief | diff shortened -
}
