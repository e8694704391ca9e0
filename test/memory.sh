#!/bin/sh
# Checks that a store with a limit stays within the memory that README.md says to allow for it.
set -e

if [ ! -r /proc/self/status ]; then
  echo "it reads a process's peak memory from Linux's /proc" > "${SKIP_FILE:-/dev/stderr}"
  exit 0
fi

# README.md gives about 30 bytes a blob, and a page holds about three.
fixed=0
ordinary_page=$((4096 + 3 * 30))
worst_page=$ordinary_page

work=$(mktemp -d)
trap 'rm -rf "$work"' EXIT
stet build bench/memory.stet -o "$work/plain"

failed=0
check() {
  program=$1 workload=$2 limit=$3 length=$4
  if [ "$workload" = ordinary ]; then page=$ordinary_page; else page=$worst_page; fi
  allowed=$((fixed + limit * page))
  used=$("$work/$program" "$workload" "$limit" "$length")
  verdict=ok
  if [ "$used" -gt "$allowed" ]; then verdict="TOO MUCH" failed=1; fi
  echo "$program, $workload, $limit pages, groups of up to $length:" \
    "$((used / 1024)) KB of $((allowed / 1024)), or $((used / limit)) bytes a page: $verdict"
}

check plain ordinary 355000 8  # This holds a million blobs.
check plain tiny 8192 8
exit $failed
