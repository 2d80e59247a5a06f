#!/bin/sh
# Runs the built program, $PROGRAM, with its real C module.
set -eu
project=$(dirname "$0")/..

"$PROGRAM" review "$project/example" --on 2027-01-11 > review
diff "$project/test/review.out" review
"$PROGRAM" replay > replay
diff "$project/test/replay.out" replay
"$PROGRAM" replay --ring > replay
diff "$project/test/replay-ring.out" replay

# A large office's saved winter gives the same review list as its replay does.
"$PROGRAM" invent winter --households 20000
"$PROGRAM" review winter --on 2027-01-25 > review
"$PROGRAM" replay --households 20000 > replay
reviewed=$(awk '$1 == "2027-01-25" { print $5; exit }' replay)
grep -qx "Review list, most urgent first: $reviewed" review

# At its shortest, the list has just the rows with a dry date, and its heading counts them.
rows() { awk '/^On both/ { exit } /^H[0-9]/ { $1 = $1; print }' "$1"; }
"$PROGRAM" review winter --on 2027-01-25 --top 1 > shortest
rows review | grep ' 2027-' > dry
rows shortest | diff dry -
grep -qx "Review list, most urgent first: $(grep -c . dry) of $reviewed" shortest
