#!/bin/sh
# The largest camera, whose film is 660 MB and takes most of a minute. Set PROGRAM to the command.
set -eu

folder=$(mktemp -d)
trap 'rm -r "$folder"' EXIT

"$PROGRAM" --lengths 4.05 4.05 4.05 --angles 90 90 90 --centring F \
  --ka1 1.540562 --ka2 1.54439 --radius 10000 --out "$folder/film.ppm" > /dev/null

[ "$(wc -c < "$folder/film.ppm")" -eq $((18 + 628319 * 350 * 3)) ]
