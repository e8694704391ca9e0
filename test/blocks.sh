#!/bin/sh
# Checks the largest block that a store needs in one piece against what README.md says. The heap
# grows a large list with mremap, so those calls give the sizes of the store's tables.
set -e

if ! strace -o /dev/null true 2> /dev/null; then
  echo "it needs strace" > "${SKIP_FILE:-/dev/stderr}"
  exit 0
fi

work=$(mktemp -d)
trap 'rm -rf "$work"' EXIT
stet build bench/memory.stet -o "$work/memory"

failed=0
check() {
  workload=$1 limit=$2 allowed=$3
  strace -e trace=mremap -o "$work/calls" "$work/memory" "$workload" "$limit" 1 > /dev/null
  largest=$(grep '^mremap' "$work/calls" | cut -d , -f 3 | sort -n | tail -n 1)
  echo "$workload, $limit pages: a block of$largest bytes, where $allowed are allowed"
  test "$largest" -le "$allowed" || failed=1
}

# README.md allows 25 bytes a blob for the table of handles, and 200 a group for that of groups. Each
# page here is a group, and holds 256 tiny blobs or about three ordinary ones. At 3,907 pages there
# are a million blobs, and the other limits are just past where a table doubles.
for limit in 681 1361 2721 3907 5441; do check tiny $limit $((limit * 256 * 25)); done
for limit in 5377 10753 21505 43009 86017; do check ordinary $limit $((limit * 200)); done
exit $failed
