#!/bin/sh
# Checks that the built program's vector code and threads still grow the same whole hats from the
# same seeds. Each checksum is of what it prints with `plain.grow` in place of `bands.grow`.
set -eu

expect_checksum() {
  expected=$1
  shift
  # Most machines can't run 40 bands at once, so those have to give up and start again.
  for cores in 1 3 4 40; do
    STET_CORES=$cores "$PROGRAM" "$@" > chart
    actual=$(cksum < chart)
    [ "$actual" = "$expected" ] || { echo "$* on $cores cores: $actual, not $expected"; exit 1; }
  done
}

expect_checksum '396319954 10803' 120 60 spots
expect_checksum '862761878 14780' 120 60 mazes
expect_checksum '1306091398 4967' 97 23 mazes --seed 42 --shift 50
expect_checksum '1662631253 1727661' 1000 1000 spots --steps 20
expect_checksum '700972855 18330' 150 72 mazes --seed 20 --steps 40000

# This one settles, so its last laps are skipped.
expect_checksum '1879644862 7610' 96 48 spots --steps 40001

# Only memory limits a hat's size, and this one has over 2^20 stitches.
expect_checksum '2820978784 1895850' 1100 1000 spots --steps 20
