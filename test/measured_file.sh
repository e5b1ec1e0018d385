#!/bin/sh
# Neither the film nor the comparison can go to the measured file, whatever it's called.
set -eu

run() {
  "$PROGRAM" --lengths 4.0495 4.0495 4.0495 --angles 90 90 90 --centring F \
    --ka1 1.540562 --ka2 1.54439 --radius 28.65 --measured "$1" --out "$2"
}

expect_refused() {
  [ "$code" -eq 2 ] || { echo "--measured $measured --out $out exited with $code"; exit 1; }
  grep -q "^debye: $1" error
  [ "$(cat rings)" = 19.30 ]
  [ "$(cat twin)" = 19.30 ]
}

echo 19.30 > rings
ln -s rings link
ln rings twin
ln -s . here
mkdir below

for measured in rings link twin /dev/stdin; do
  for out in rings ./rings "$PWD/rings" below/../rings here/rings link twin; do
    code=0
    run "$measured" "$out" < rings > printed 2> error || code=$?
    expect_refused '--out is the measured file'
    [ ! -s printed ]
  done

  code=0 out=film.ppm
  run "$measured" "$out" < rings >> rings 2> error || code=$?
  expect_refused 'the comparison is going to the measured file'
  [ ! -e film.ppm ]
done

# A copy is another file, and the readings may come down a pipe.
cp rings copy
run rings copy > from_file
cat rings | run /dev/stdin film.ppm | cmp - from_file
cmp copy film.ppm
