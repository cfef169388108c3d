#!/bin/sh
# A few long changes must take at most 1.5 times as long in a batch as by separate calls. The
# drawn batches of slow/batch_times.sh may take 1.75 times, and README.md has two slower shapes.
set -eu

folder=$(mktemp -d)
trap 'rm -rf "$folder"' EXIT

stet build test/programs/batch_times.stet -o "$folder/batch_times"
for cores in 1 4; do
  echo "With STET_CORES=$cores:"
  STET_CORES=$cores "$folder/batch_times" "$@"
done
