#!/bin/sh
# Runs the built program, $PROGRAM, on a typical hat.
set -eu

"$PROGRAM" 120 60 spots --steps 100 > chart
test "$(grep -cE '^[-.#@]{120} [0-9]+$' chart)" = 60
