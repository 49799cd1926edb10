#!/bin/sh
# Times a build on a whole district: sh bench/time.sh PROGRAM MAP
set -eu
program=$1 map=$2 rules=$(dirname "$0")/whole_district.rules
work=$(mktemp -d)
trap 'rm -r "$work"' EXIT

timed() {
  name=$1
  shift
  env time -q -f "$name: %e s, %M KB" "$program" "$@" > /dev/null
}

timed 'no merges' shrink "$map" --rules "$rules" --budget 999999999999 -o "$work/whole"
budget=$(($(wc -c < "$work/whole") * 60 / 100))
timed shrink shrink "$map" --rules "$rules" --budget "$budget" -o "$work/shrunk"
timed unpack unpack "$work/shrunk" -o "$work/map"
timed 'missed budget' shrink "$map" --rules "$rules" --budget 1000 -o "$work/none" || [ $? = 1 ]
