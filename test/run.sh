#!/bin/sh
# Tests the output and exit codes of the built program, $PROGRAM. It runs in an empty folder.
set -eu

printf 'instrument,close,tick_size,auction_time\nACME,10,0.01,2027-01-07T16:00:00Z\n' > closes.csv
printf 'instrument,time,price\nACME,2027-01-07T15:59:00Z,10.05\n' > prints.csv
"$PROGRAM" --day 2027-01-07 --closes closes.csv --prints prints.csv | grep -q far_from_close
