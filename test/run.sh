#!/bin/sh
# Tests the output and exit codes of the built program, $PROGRAM. It runs in an empty folder.
set -eu

# Runs a command, saves what it prints in the files out and err, and checks its exit code.
expect_exit() {
  expected_code=$1
  shift
  code=0
  "$@" > out 2> err || code=$?
  if [ "$code" != "$expected_code" ]; then
    echo "$*: expected exit code $expected_code, but got $code: $(cat err)"
    exit 1
  fi
}

expect_text() {
  grep -qF -- "$2" "$1" || { echo "expected '$2' in $1, but got: $(cat "$1")"; exit 1; }
}

cat > yard <<'END'
rig truck
  tractor wheelbase 5 width 2.5 front 1 rear 2 steering 40
slot A at 0,0 heading west length 9 width 3.5
entry back for A from 10,0 heading east
  reverse park
exit ahead for A
  forward 20,0
END
expect_exit 0 "$PROGRAM" yard
expect_text out 'truck  usable   1 of 1  A'

echo 'post bollard at 24,0 radius 0' >> yard
expect_exit 0 "$PROGRAM" < yard
expect_text out 'truck  trapped  1 of 1  A'

if [ -w /dev/full ]; then
  expect_exit 3 sh -c '"$PROGRAM" yard > /dev/full'
  expect_text err 'the output is incomplete'
fi

expect_exit 2 "$PROGRAM" yard --width 19

echo 'gate 0,0' >> yard
expect_exit 1 "$PROGRAM" yard
expect_text err 'line 9'

expect_exit 2 "$PROGRAM" missing
expect_text err 'no such file or folder'

expect_exit 0 "$PROGRAM" --help
expect_text out usage
