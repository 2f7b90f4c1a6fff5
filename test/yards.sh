# What the scripts that check yards share. A check is of the latest yard, and names it on failure.

sleeper='rig sleeper-53
  tractor wheelbase 6 width 2.5 front 1.2 rear 0.9 steering 42
  trailer wheelbase 12.5 width 2.6 front 0.9 rear 2.75 hitch 0.3 fold 75'

van='rig van
  tractor wheelbase 4 width 2 front 1 rear 1.5 steering 40'

# Saves the plan on standard input as NAME.yard.
new_yard() {
  yard=$1.yard
  cat > "$yard"
}

fail() {
  echo "$yard: $*" >&2
  exit 1
}

# Prints the yard's report, with these options.
report() {
  "$PROGRAM" "$yard" "$@" || fail "exit code $? with options '$*'"
}

# Saves the report with these options in the file printed. It has to end in a summary whose rows are
# those on standard input, and with --summary it may have nothing else.
expect_summary() {
  { printf '== Slots ==\n\n'; cat; } > expected
  report "$@" > printed
  case "$*" in
    *--summary*) cat printed ;;
    *) sed -n '/^== Slots ==$/,$p' printed ;;
  esac | diff expected - || fail "the summary is wrong with options '$*'"
}

# Prints the found lines of the report in a file.
found_lines() {
  grep -E '^(entry|exit|  forward|  reverse) ' "$1" || fail 'no route was found'
}

# Searches for one rig, and checks what holds of every search. It leaves the report in the file
# found, and its found lines in the file lines.
check_lines() {
  report --find --rig "$1" > found
  found_lines found > lines

  # Pasted in, the lines give each row of the table again.
  cat "$yard" lines | "$PROGRAM" --rig "$1" | tr -s ' ' > pasted
  grep -E "^[^ ]+ +(entry|exit) found-$1 " found | tr -s ' ' > rows
  [ "$(wc -l < rows)" -eq "$(grep -c '^e' lines)" ] || fail "each found route doesn't have one row"
  ! grep FAILED rows || fail 'a found route fails'
  ! grep -vxFf pasted rows || fail 'a row changes when the found lines are pasted in'

  awk '/^e/ { legs = 0 } /^ / && ++legs > 7 { exit 1 }' lines || fail 'a route has over seven legs'

  # With --brief, a row that passes keeps its first clearance, less a digit. Nothing else changes.
  sed -E '/FAILED/!s/(°  +(all over )?[0-9]+\.[0-9])[0-9]([^,]*).*/\1\3/' found > shortened
  report --find --rig "$1" --brief | diff shortened - || fail '--brief changes something else'
}

# Prints the names of the slots with these numbers in these rows, as in `slots 1 25 A B`.
slots() {
  numbers=$(seq "$1" "$2")
  shift 2
  for row in "$@"; do
    for number in $numbers; do echo "$row$number"; done
  done | paste -s -d ' ' -
}
