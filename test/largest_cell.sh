#!/bin/sh
# A triclinic cell at the search's limit, which has the most families that a cell can.
set -eu

{
  "$PROGRAM" --lengths 102 103 103.5 --angles 89 91 92 --centring P \
    --ka1 1.540562 --ka2 1.54439 --radius 57.3 --out film.ppm
  echo $? > code
} | grep -c '^{' > families

[ "$(cat code)" -eq 0 ]
[ "$(wc -c < film.ppm)" -eq $((16 + 3600 * 350 * 3)) ]

# Each family is a pair, and a sphere of radius 2/λ holds about 9,957,000 reciprocal lattice points.
[ "$(cat families)" -gt 4977000 ]
[ "$(cat families)" -lt 4980000 ]
