#!/bin/sh
# Plans the example's day with the built program, $PROGRAM.
set -eu
example=$(dirname "$0")/../example

"$PROGRAM" "$example" --date 2027-05-15 > plan
grep -q '= 1235, midnight to dusk' plan
grep -q 'Stop [0-9]*: Gull Flats' plan
if grep -E '(Stop|Drive).*Plover Spit' plan; then exit 1; fi

"$PROGRAM" "$example" --date 2027-05-15 | diff plan -

# This is the replan in README.md.
mkdir my-day
cp "$example"/*.csv my-day
cat > my-day/today.csv <<END
site,time,minutes,species
Heron Marsh,03:30,110,Virginia Rail; Marsh Wren; Mallard; Sora (?)
Warbler Woods,06:00,150,Wood Thrush; Ovenbird; Northern Parula; Blue Jay
,,,Wild Turkey (3); Killdeer
END
"$PROGRAM" my-day --date 2027-05-15 --now 09:30 --at "Airport Fields" > replan
grep -q '^Now: 09:30 at Airport Fields, with 9 species found$' replan
grep -q '= 665, 09:30 to dusk' replan
grep -q '^  Wild Turkey$' replan
if grep -E 'Killdeer|Mallard' replan; then exit 1; fi

# This is the finish in README.md.
"$PROGRAM" "$example" --date 2027-05-15 --finish "Town Park" > ending
grep ' min  ' ending | tail -n 1 | grep -q -- '-20:35 .* Stop [0-9]*: Town Park$'

code=0
"$PROGRAM" missing --date 2027-05-15 2> error || code=$?
[ "$code" = 2 ]
grep -q 'no such file or folder' error

if [ -w /dev/full ]; then
  code=0
  "$PROGRAM" "$example" --date 2027-05-15 --effort 1 > /dev/full 2> error || code=$?
  [ "$code" = 3 ]
  grep -q 'output was lost' error
fi
