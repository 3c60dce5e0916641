#!/bin/sh
# Runs the benchmark's workloads, built with optimization, on four times as much data as the cache
# holds. The benchmark fails if any byte reads back wrong, or any write is refused.
set -e
folder=$(mktemp -d)
trap 'rm -r "$folder"' EXIT
stet build bench/main.stet -o "$folder/bench"
"$folder/bench" 256 > "$folder/report"
cat "$folder/report"

# The cache holds 64 MiB, so one long file goes out in four transfers, and stays in one extent.
grep -q '^  1 extents against 1, 4 requests against 256$' "$folder/report"

# A file that's set aside is in one extent, however it's written.
grep -A 1 '^random blocks, set aside first' "$folder/report" | grep -q '^  1 extents against 1,'
