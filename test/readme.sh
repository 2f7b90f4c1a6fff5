#!/bin/sh
# The examples in README.md have to run as they're shown.
set -eu

top=$(dirname "$0")/..

# Compares standard input with one of README.md's blocks of text, which are counted from 1.
expect_block() {
  awk -v wanted="$1" '/^```/ { fences++; next } fences == 2 * wanted - 1' "$top/README.md" > shown
  diff shown - || { echo "block $1 of README.md is wrong"; exit 1; }
}

# Runs a command that README.md gives.
run() {
  grep -qxF "    tmp/main $*" "$top/README.md" || { echo "README.md doesn't run $*" >&2; exit 1; }
  (cd "$top" && "$PROGRAM" "$@")
}

expect_block 1 < "$top/examples/first.yard"
run examples/first.yard --width 70 | expect_block 2
run examples/gates.yard --find --slot A3 --width 80 | expect_block 3
