#!/bin/sh
# The film is saved whole even when the list can't be written, or its reader stops early.
set -eu

# This list is far longer than a pipe holds.
run() {
  "$PROGRAM" --lengths 20 21 22 --angles 89 91 92 --centring P \
    --ka1 1.540562 --ka2 1.54439 --radius 28.65 --out "$1"
}

run expected.ppm > /dev/null

run piped.ppm 2> /dev/null | head -n 1 > /dev/null
cmp expected.ppm piped.ppm

code=0
run full.ppm > /dev/full 2> error || code=$?
[ "$code" -eq 1 ]
grep -q '^debye: the list is incomplete: ' error
cmp expected.ppm full.ppm
