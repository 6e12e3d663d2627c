#!/bin/sh
# Plans the example's day with the built program, $PROGRAM.
set -eu
example=$(dirname "$0")/../example

"$PROGRAM" "$example" --date 2027-05-15 > plan
grep -q '= 1235, midnight to dusk' plan
grep -q 'Stop [0-9]*: Gull Flats' plan
if grep -E '(Stop|Drive).*Plover Spit' plan; then exit 1; fi

"$PROGRAM" "$example" --date 2027-05-15 | diff plan -

code=0
"$PROGRAM" missing --date 2027-05-15 2> error || code=$?
[ "$code" = 2 ]
grep -q 'no such file or folder' error

if [ -w /dev/full ]; then
  code=0
  "$PROGRAM" "$example" --date 2027-05-15 --effort 1 > /dev/full 2> error || code=$?
  [ "$code" = 3 ]
  grep -q 'output was lost' error
fi
