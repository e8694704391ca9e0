#!/bin/sh
# Stores a gigabyte of idle memory, compressed, and checks how tightly it's packed before and after a
# compaction. The benchmark itself fails if any blob comes back changed, if a store with a limit
# goes over it or refuses a blob too soon, or if an emptied store doesn't behave as a new one.
set -e

work=$(mktemp -d)
trap 'rm -rf "$work"' EXIT
stet build bench/main.stet -o "$work/bench"
"$work/bench" 262144 > "$work/output"
cat "$work/output"

# Prints how full the pages were at a stage, as a whole percentage. If the benchmark has no such
# stage it prints nothing, which fails the comparison.
percent_full() {
  sed -n "s/^  $1: .* pages, \([0-9]*\)\.[0-9]% full\$/\1/p" "$work/output"
}

test "$(percent_full 'after filling')" -ge 97
test "$(percent_full 'after removing half')" -le 60
test "$(percent_full 'after compacting')" -ge 97
