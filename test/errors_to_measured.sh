#!/bin/sh
# However a run ends, sending its errors to the measured file changes neither that file nor anything
# else that the run does.
set -eu

cube='--lengths 4.0495 4.0495 4.0495 --angles 90 90 90'
beam='--ka1 1.540562 --ka2 1.54439 --radius 2'

# Runs the command with the rest of its line in $1, and its errors added to the file $2. It prints
# the exit code, the standard output and the film's checksum.
outcome() {
  echo old > film.ppm
  code=0
  eval "\"\$PROGRAM\" $beam --measured $measured $1" < rings 2>> "$2" || code=$?
  echo "exit $code"
  cksum film.ppm
}

# Takes the readings, the rest of the command line, and the exit code.
expect_kept() {
  printf "$1" > rings
  cp rings original
  measured=rings
  : > elsewhere
  outcome "$2" elsewhere > expected
  grep -qx "exit $3" expected
  [ "$3" -eq 0 ] || grep -q '^debye: ' elsewhere

  for measured in rings link twin /dev/stdin /dev/stderr; do
    for errors in rings link twin; do
      outcome "$2" "$errors" > got
      diff original rings && diff expected got ||
        { echo "after --measured $measured $2 2>> $errors"; exit 1; }
    done
  done
}

touch rings
ln -s rings link
ln rings twin
ln -s missing/film.ppm dangling
mkdir folder

expect_kept '1.34\n' "$cube --centring F --out film.ppm" 0

expect_kept '' "$cube --centring F --out film.ppm" 2
expect_kept '1.34 x\n' "$cube --centring F --out film.ppm" 2
expect_kept '1.34 b\n' "$cube --centring F --kb 0.001 --out film.ppm" 2
expect_kept '1.34\n' "$cube --centring R --out film.ppm" 2
expect_kept '1.34\n' "$cube --centring F --out rings" 2
expect_kept '1.34\n' "$cube --centring F --out film.ppm >> film.ppm" 2
expect_kept '1.34\n' "$cube --centring F --out film.ppm >> rings" 2

expect_kept '1.34\n' "$cube --centring F --out film.ppm > /dev/full" 1
expect_kept '1.34\n' "$cube --centring F --out folder" 1

# Here Stet's runtime has a message of its own, as well as the command's.
expect_kept '1.34\n' "$cube --centring F --out dangling" 1

# The film can't get there by way of standard error either.
measured=rings
outcome "$cube --centring F --out /dev/stderr" rings | grep -qx 'exit 2'
diff original rings
