#!/bin/sh
# The film and the list can't go to one file, whatever it's called.
set -eu

run() {
  "$PROGRAM" --lengths 2.8665 2.8665 2.8665 --angles 90 90 90 --centring I \
    --ka1 1.540562 --ka2 1.54439 --radius 2 --out "$1"
}

echo earlier > both
ln -s both link
ln both twin

for out in both ./both link twin /dev/stdout; do
  code=0
  run "$out" >> both 2> error || code=$?
  [ "$code" -eq 2 ] || { echo "--out $out exited with $code"; exit 1; }
  grep -q '^debye: --out is the file that the list is going to' error
  [ "$(cat both)" = earlier ]
done

# Another file is replaced as usual, and a device or a pipe takes both.
echo earlier > film.ppm
run film.ppm > list
run /dev/null > /dev/null
run /dev/stdout | cat > piped
cat film.ppm list | cmp - piped
