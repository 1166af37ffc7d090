#!/bin/sh
# Tests the output and exit codes of the built program, $PROGRAM. It runs in an empty folder.
set -eu

# Runs a command, saves what it prints in the files out and err, and checks its exit code.
expect_exit() {
  expected_code=$1
  shift
  code=0
  "$@" > out 2> err || code=$?
  if [ "$code" != "$expected_code" ]; then
    echo "$*: expected exit code $expected_code, but got $code: $(cat err)"
    exit 1
  fi
}

expect_text() {
  grep -qF -- "$2" "$1" || { echo "expected '$2' in $1, but got: $(cat "$1")"; exit 1; }
}

printf 'farmer,walk,time,lat,lon\namina,1,2026-03-14T09:30:00+03:00,-0.3,36.07\n' > in.csv
expect_exit 0 "$PROGRAM" in.csv --out results
expect_text out 'to walk again:  1'
expect_text results/fields.geojson FeatureCollection

# A phone that records for a whole day: 275 laps of a circle of 7,854 square meters.
awk 'BEGIN {
  print "farmer,walk,time,lat,lon"
  for (s = 0; s < 86400; s++)
    printf "amina,1,2026-03-14T%02d:%02d:%02dZ,%.7f,%.7f\n", s / 3600, s / 60 % 60, s % 60,
      50 * sin(s / 50) / 110574.3, 36 + 50 * cos(s / 50) / 111319.5
}' > day.csv
expect_exit 0 "$PROGRAM" day.csv --out results
expect_text results/fields.geojson '"area_m2":78'

expect_exit 2 "$PROGRAM" missing.csv --out results
expect_text err 'no such file or folder'

expect_exit 0 "$PROGRAM" --help
expect_text out usage
