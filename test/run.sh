#!/bin/sh
# Runs the built program, $PROGRAM, with its real C module.
set -eu
project=$(dirname "$0")/..

"$PROGRAM" review "$project/example" --on 2027-01-11 > review
diff "$project/test/review.out" review
