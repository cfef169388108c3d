#!/bin/sh
# A list's contents, slices and reports must be the same on any number of cores.
set -eu

folder=$(mktemp -d)
trap 'rm -rf "$folder"' EXIT

stet build test/programs/long_edits.stet -o "$folder/long_edits"
STET_CORES=1 "$folder/long_edits" > "$folder/expected"
test -s "$folder/expected"
for cores in 2 3 8; do
  STET_CORES=$cores "$folder/long_edits" > "$folder/on_$cores"
  diff "$folder/expected" "$folder/on_$cores"
done
