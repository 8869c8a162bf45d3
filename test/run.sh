#!/bin/sh
# Checks the built program's vector code and threads on whole hats. Each checksum is of what the
# program prints when it's built with `plain.grow` in place of `bands.grow`.
set -eu

expect_checksum() {
  expected=$1
  shift
  # Most machines can't run 40 bands at once, so those have to give up and start again.
  for cores in 1 3 4 40; do
    STET_CORES=$cores "$PROGRAM" "$@" > chart
    actual=$(cksum < chart)
    [ "$actual" = "$expected" ] || { echo "$* on $cores cores: $actual, not $expected"; exit 1; }
  done
}

expect_checksum '396319954 10803' 120 60 spots
expect_checksum '862761878 14780' 120 60 mazes
expect_checksum '1306091398 4967' 97 23 mazes --seed 42 --shift 50
expect_checksum '1662631253 1727661' 1000 1000 spots --steps 20
expect_checksum '700972855 18330' 150 72 mazes --seed 20 --steps 40000

# This one settles, so its last laps are skipped.
expect_checksum '1879644862 7610' 96 48 spots --steps 40001

# Only memory limits a hat's size, and this one has over 2^20 stitches.
expect_checksum '2820978784 1895850' 1100 1000 spots --steps 20

# These are the owner's examples of directions.
expect_checksum '3563088193 1675' 24 8 mazes --seed 39 --directions
expect_checksum '1507028420 1493' 24 8 mazes --seed 39 --limit 8 --directions
expect_checksum '1701051403 4540' 48 12 mazes --seed 3 --directions
expect_checksum '4176889684 3169' 16 12 spots --seed 27 --limit 3 --shift 5 --directions
expect_checksum '3200194584 1078' 5 3 spots --limit 4 --directions
expect_checksum '2031620801 1001' 3 2 spots --limit 0 --directions
expect_checksum '3010727700 2223' 12 6 mazes --seed 2 --limit 1 --directions
expect_checksum '3680502401 11391' 80 24 spots --seed 2 --directions

# These are the owner's examples of a jogless join.
expect_checksum '778857581 1685' 24 8 mazes --seed 39 --shift 2 --directions --jogless
expect_checksum '1749938 1668' 24 8 mazes --seed 39 --shift 2 --directions
expect_checksum '4169064276 1671' 24 8 mazes --jogless --seed 39 --shift 1 --directions
expect_checksum '2596518244 2906' 32 10 spots --seed 10 --directions --jogless
expect_checksum '1151190592 5881' 48 12 mazes --seed 33 --limit 5 --directions --jogless
expect_checksum '3924468453 3433' 32 10 spots --seed 13 --limit 5 --directions --jogless
expect_checksum '3616384255 956' 1 9 spots --directions --jogless

# These are the owner's examples of plain stripes, and of catches that stay on stitch 1.
expect_checksum '188127867 3220' 64 20 mazes --seed 422
expect_checksum '3032473815 3241' 120 7 spots
expect_checksum '706694637 621' 40 1 mazes --limit 5
expect_checksum '3949479555 356' 1 12 mazes
expect_checksum '251668940 3719' 24 8 spots --seed 45 --limit 2 --directions --jogless
expect_checksum '2431083951 5345' 32 10 mazes --seed 32 --limit 2 --directions --jogless
expect_checksum '1537661429 5275' 32 10 mazes --seed 32 --limit 2 --directions
expect_checksum '3961160448 1049' 3 2 spots --limit 0 --directions --jogless
