#!/bin/sh
# Runs the owner's examples, and shows the lines that differ. Each file in examples/ has a command,
# then its exact output, then any lines on standard error, and then its exit code.
set -eu

transcript() {
  echo "\$ hatchart $*"
  code=0
  "$PROGRAM" "$@" 2> errors || code=$?
  sed 's/^/standard error: /' errors
  echo "exit code: $code"
}

for example in "$(dirname "$0")"/examples/*.txt; do
  arguments=$(sed -n '1s/^\$ hatchart //p' "$example")
  for cores in 1 3 4 40; do
    export STET_CORES=$cores
    transcript $arguments > "on-$cores-cores"
    diff -u "$example" "on-$cores-cores"
  done
done
