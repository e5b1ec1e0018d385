#!/bin/sh
# The built program, $PROGRAM, gives α-iron's list and film in copper radiation.
set -eu

"$PROGRAM" --lengths 2.8665 2.8665 2.8665 --angles 90 90 90 --centring I \
  --ka1 1.540562 --ka2 1.54439 --radius 28.65 --out film.ppm > list

grep '^{' list | tr -s ' ' | cut -d ' ' -f 1-6,9 > rows
diff - rows <<'END'
{1 1 0} 2.02692 22.335 22.394 12
{2 0 0} 1.43325 32.509 32.600 6
{2 1 1} 1.17024 41.164 41.289 24
{2 2 0} 1.01346 49.469 49.635 12
{3 1 0} 0.90647 58.186 58.416 24
{2 2 2} 0.82749 68.570 68.936 8
END

# The strip is 180 mm by 35 mm, at ten pixels to the millimetre.
[ "$(head -n 3 film.ppm | tr '\n' ' ')" = "P6 1800 350 255 " ]
[ "$(wc -c < film.ppm)" -eq $((16 + 1800 * 350 * 3)) ]

# Prints the green of the pixel in this column, on the centre line.
green() { od -An -tu1 -j $((16 + (175 * 1800 + $1) * 3 + 1)) -N 1 film.ppm; }

# The exit hole is 45 mm along. 211 is 41.2 mm beyond it, and there's no ring at 37 mm.
[ "$(green 450)" -eq 255 ]
[ "$(green 862)" -lt 32 ]
[ "$(green 820)" -gt 213 ]
