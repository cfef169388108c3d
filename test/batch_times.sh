#!/bin/sh
# A few long changes must take at most 1.5 times as long in a batch as by separate calls.
set -eu

folder=$(mktemp -d)
trap 'rm -rf "$folder"' EXIT

stet build test/programs/batch_times.stet -o "$folder/batch_times"
for cores in 1 4; do
  echo "With STET_CORES=$cores:"
  STET_CORES=$cores "$folder/batch_times" "$@"
done
