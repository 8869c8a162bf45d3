#!/bin/sh
# Checks the built program's vector code and threads on whole hats. Each checksum is of what the
# program prints when it's built with `plain.grow` in place of `bands.grow`.
set -eu

expect_checksum() {
  expected=$1
  shift
  # Most machines can't run 40 bands at once, so those have to give up and start again.
  for cores in 1 3 4 40; do
    STET_CORES=$cores "$PROGRAM" "$@" > chart
    actual=$(cksum < chart)
    [ "$actual" = "$expected" ] || { echo "$* on $cores cores: $actual, not $expected"; exit 1; }
  done
}

expect_checksum '3481598875 10076' 120 60 spots
expect_checksum '1051263254 13538' 120 60 mazes
expect_checksum '472384799 4376' 97 23 mazes --seed 42 --shift 50
expect_checksum '21841136 1690652' 1000 1000 spots --steps 20
expect_checksum '1921685773 17017' 150 72 mazes --seed 20 --steps 40000

# This one settles, so its last laps are skipped.
expect_checksum '621940636 6989' 96 48 spots --steps 40001
