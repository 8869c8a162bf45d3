#!/bin/sh
# src/warnings.tests checks which charts get a warning, on a simulated machine. This checks that the
# built program gives it on a real standard error, for the rare seeds that stripe a whole hat.
set -eu

expect_warning() {
  expected=$1
  shift
  actual=$("$PROGRAM" "$@" 2>&1 > chart)
  [ "$actual" = "$expected" ] || { echo "$*: said '$actual', not '$expected'"; exit 1; }
}

stripes='hatchart: the chart came out as plain stripes. Try another --seed or a larger hat.'
expect_warning "$stripes" 64 20 mazes --seed 422
expect_warning "$stripes" 72 20 mazes --seed 1204
expect_warning "$stripes" 64 22 mazes --seed 1909
expect_warning "$stripes" 64 22 mazes --seed 595 --steps 40000

# Catches make this one's rows differ in the working chart, but only colors count.
expect_warning "$stripes" 120 7 spots --directions --jogless

# This one is only nearly stripes.
expect_warning '' 64 20 mazes --seed 1063
