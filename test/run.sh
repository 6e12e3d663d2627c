#!/bin/sh
# Plans the example's day with the built program, $PROGRAM.
set -eu
example=$(dirname "$0")/../example

"$PROGRAM" "$example" --date 2027-05-15 > plan
grep -q '= 1235, midnight to dusk' plan
grep -q 'Stop [0-9]*: Gull Flats' plan
if grep -E '(Stop|Drive).*Plover Spit' plan; then exit 1; fi

"$PROGRAM" "$example" --date 2027-05-15 | diff plan -

code=0
"$PROGRAM" missing --date 2027-05-15 2> error || code=$?
[ "$code" = 2 ]
grep -q 'no such file or folder' error
