#!/bin/sh
# The most readings, against a triclinic cell at the search's limit. It's given as I, so that its
# families are found twice.
set -eu

awk 'BEGIN { split("a1 a2", marks); for (i = 1; i <= 1000; i++) print 30 + i * 0.14, marks[i % 3] }' > rings

"$PROGRAM" --lengths 102 103 103.5 --angles 89 91 92 --centring I \
  --ka1 1.540562 --ka2 1.54439 --radius 57.3 --out film.ppm --measured rings > comparison

# So crowded a cell indexes anything, and the readings overlap from 30 mm on.
[ "$(grep -c ' indexed  *+0.00 ' comparison)" -eq 1000 ]
grep -qx 'Lines   1000 indexed, 0 forbidden, 0 unexplained; mean miss 0.000 mm' comparison
grep -qx 'Fits    P A B C I F' comparison
grep -q '^Unseen  [0-9]*: {' comparison
