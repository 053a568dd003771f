#!/bin/sh
# Runs the built program, $PROGRAM, on the example files.
set -eu

example=$(dirname "$0")/../example
"$PROGRAM" --day 2027-01-07 --closes "$example/closes.csv" --prints "$example/prints.csv" \
  --desks "$example/desks.json" > report
grep -q '^Unassigned: 1$' report
