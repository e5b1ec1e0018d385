#!/bin/sh
# A terminal may be both the measured file and standard error, and it still gets its messages.
set -eu

command -v script > /dev/null || { echo 'no `script` to make a terminal' > "$SKIP_FILE"; exit 0; }

code=0
printf '19.30 x\n\004' | script -qec '"$PROGRAM" --lengths 4.0495 4.0495 4.0495 --angles 90 90 90 \
  --centring F --ka1 1.540562 --ka2 1.54439 --radius 28.65 --out film.ppm --measured /dev/stdin' \
  /dev/null > screen || code=$?

[ "$code" -eq 2 ]
grep -q 'debye: --measured: line 1: expected an arc' screen
