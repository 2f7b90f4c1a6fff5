#!/bin/sh
# Each plan in answers/ has to give the report beside it, to the letter, found lines included.
set -eu

for plan in "$(dirname "$0")"/answers/*.yard; do
  options=$(sed -n 's/^# Options: //p' "$plan")
  "$PROGRAM" "$plan" $options > report && diff "${plan%.yard}.report" report || {
    echo "$(basename "$plan") doesn't give its report"
    exit 1
  }
done
