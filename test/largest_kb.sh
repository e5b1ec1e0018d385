#!/bin/sh
# The search's limit holds at Kβ too, but only if a reading is marked b.
set -eu

run() {
  "$PROGRAM" --lengths $1 --angles 89 91 92 --centring I \
    --ka1 1.540562 --ka2 1.54439 --kb 1.392218 --radius 57.3 --out film.ppm --measured rings
}

# The most readings, against a triclinic cell at that limit. Its families are found four times.
awk 'BEGIN { split("a1 a2 b", marks); for (i = 1; i <= 1000; i++) print 30 + i * 0.14, marks[i % 4] }' > rings
run '92.5 93 93.5' > comparison
[ "$(grep -c ' b .* indexed  *+0.00 ' comparison)" -eq 250 ]
grep -qx 'Lines   1000 indexed, 0 forbidden, 0 unexplained; mean miss 0.000 mm' comparison
grep -qx 'Fits    P A B C I F' comparison

# A slightly larger cell is refused with those readings, and compared without them.
echo old > film.ppm
code=0
run '94 94.5 95' > comparison 2> error || code=$?
[ "$code" -eq 2 ]
[ ! -s comparison ]
[ "$(cat film.ppm)" = old ]
grep -q 'leave out the readings marked b' error

grep -v b rings > unmarked
mv unmarked rings
run '94 94.5 95' > comparison
grep -qx 'Lines   750 indexed, 0 forbidden, 0 unexplained; mean miss 0.000 mm' comparison
