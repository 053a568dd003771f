#!/bin/sh
# Runs the built program, $PROGRAM, on the example files, with a relay that isn't there.
set -eu

example=$(dirname "$0")/../example
mkdir record
code=0
"$PROGRAM" --day 2027-01-07 --closes "$example/closes.csv" --prints "$example/prints.csv" \
  --desks "$example/desks.json" --record record --relay "127.0.0.1:$PORT" > report || code=$?
[ "$code" = 1 ]
grep -q '^Unassigned: 5$' report
