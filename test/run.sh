#!/bin/sh
# Runs the built program, $PROGRAM, on a typical hat.
set -eu

"$PROGRAM" 120 60 > chart
test "$(grep -cE '^[.#]{120}$' chart)" = 60
