#!/bin/sh
# Stores a gigabyte of idle memory, compressed, and checks how tightly it's packed before and after a
# compaction. The benchmark itself fails if any blob comes back changed, if a store with a limit
# goes over it or refuses a blob too soon, or if an emptied store doesn't behave as a new one.
set -e

work=$(mktemp -d)
trap 'rm -rf "$work"' EXIT
stet build bench/main.stet -o "$work/bench"
"$work/bench" 262144 > "$work/output"
cat "$work/output"

# The three figures are from after filling, after removing half, and after compacting.
set -- $(sed -n 's/.* pages, \([0-9]*\)\.[0-9]% full/\1/p' "$work/output")
test $# -eq 3
test "$1" -ge 97
test "$2" -le 60
test "$3" -ge 97
