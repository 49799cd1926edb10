#!/bin/sh
# Tests the output and exit codes of the built program, $PROGRAM. It runs in an empty folder.
set -eu

# Runs a command, saves what it prints in the files out and err, and checks its exit code.
expect_exit() {
  expected_code=$1
  shift
  code=0
  "$@" > out 2> err || code=$?
  if [ "$code" != "$expected_code" ]; then
    echo "$*: expected exit code $expected_code, but got $code: $(cat err)"
    exit 1
  fi
}

expect_text() {
  grep -qF -- "$2" "$1" || { echo "expected '$2' in $1, but got: $(cat "$1")"; exit 1; }
}

expect_exit 2 "$PROGRAM" unpack missing -o map.pgm
expect_text err 'no such file or folder'

expect_exit 0 "$PROGRAM" --help
expect_text out usage

# A packed map can go down a pipe, and the report stays out of it.
printf 'P5\n2 1\n255\n\1\1' > map.pgm
echo 'crop 1 rice 2%' > rules
"$PROGRAM" shrink map.pgm --rules rules --budget 99 -o /dev/stdout 2> report |
  "$PROGRAM" unpack /dev/stdin -o back.pgm
cmp map.pgm back.pgm
expect_text report 'cells changed: 0 of 2'

# So can an unpacked one.
expect_exit 0 "$PROGRAM" shrink map.pgm --rules rules --budget 99 -o map.crop
"$PROGRAM" unpack map.crop -o /dev/stdout | cmp map.pgm -

# By whatever name the map goes to standard output, it arrives alone, and the report isn't lost.
shrink_to() { "$PROGRAM" shrink map.pgm --rules rules --budget 99 -o "$1" 3>&1 2> report; }
for name in /dev/stdout /dev/fd/1 /dev/fd/3; do
  shrink_to "$name" | cmp map.crop -
  expect_text report 'cells changed: 0 of 2'
done
for name in /dev/stdout /dev/fd/1 /dev/fd/3 sent; do
  shrink_to "$name" > sent
  cmp map.crop sent
  expect_text report 'cells changed: 0 of 2'
done

# The same goes for a piece. Here the map is its own zones, so zone 1 is all of it.
cut_to() { "$PROGRAM" cut map.crop --zones map.pgm --zone 1 -o "$1"; }
for name in /dev/stdout /dev/fd/3; do
  cut_to "$name" 3>&1 2> report | cmp map.crop -
  expect_text report 'zone 1: 2 by 1 cells at column 0 and row 0 in'
done

# A run that throws both away is silent.
shrink_to /dev/null > /dev/null
cmp report /dev/null

# Whatever is wrong with a path, the exit code says whether it was an input or the output.
ln -s loop loop
for bad in loop . missing/file map.pgm/file "$(printf '%0300d' 0)"; do
  expect_exit 2 "$PROGRAM" unpack "$bad" -o new
  expect_exit 2 "$PROGRAM" shrink "$bad" --rules rules --budget 99 -o new
  expect_exit 2 "$PROGRAM" shrink map.pgm --rules "$bad" --budget 99 -o new
  expect_exit 2 "$PROGRAM" shrink map.pgm --rules rules --zones "$bad" --budget 99 -o new
  expect_exit 3 "$PROGRAM" unpack map.crop -o "$bad"
  expect_exit 3 "$PROGRAM" shrink map.pgm --rules rules --budget 99 -o "$bad"
  expect_exit 2 "$PROGRAM" cut "$bad" --zones map.pgm --zone 1 -o new
  expect_exit 2 "$PROGRAM" cut map.crop --zones "$bad" --zone 1 -o new
  expect_exit 3 cut_to "$bad"
done
