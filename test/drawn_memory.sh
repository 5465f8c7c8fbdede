#!/bin/sh
# Checks the memory that `find_blockers` takes on drawn lists, each in a process of its own.
set -eu

folder=$(mktemp -d)
trap 'rm -rf "$folder"' EXIT

stet build checks/drawn_memory.stet -o "$folder/memory"
status=0
for seed in $(seq 0 14); do
  "$folder/memory" "$seed" || status=1
done
exit $status
