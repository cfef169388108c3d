#!/bin/sh
# A batch on a long list must stay within the README's limit on memory. Freed rings that the
# allocator can't reuse yet may add to the process's peak, but these batches are allowed no more.
set -eu

folder=$(mktemp -d)
trap 'rm -rf "$folder"' EXIT

stet build test/programs/batch_memory.stet -o "$folder/batch_memory"
status=0
for batch in reload prepend roll_most roll_half $(seq 48); do
  "$folder/batch_memory" "$batch" || status=1
done
exit $status
