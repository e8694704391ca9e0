#!/bin/sh
# Checks that a store with a limit stays within the memory that README.md says to allow for it.
set -e

if [ ! -r /proc/self/status ]; then
  echo "it reads a process's peak memory from Linux's /proc" > "${SKIP_FILE:-/dev/stderr}"
  exit 0
fi

# This is README.md's rule.
fixed=$((4 * 1024 * 1024))
ordinary_page=$((5 * 1024))
worst_page=$((16 * 1024))

work=$(mktemp -d)
trap 'rm -rf "$work"' EXIT
stet build bench/memory.stet -o "$work/plain"
stet build bench/memory_with_tasks.stet -o "$work/tasks"

failed=0
check() {
  program=$1 workload=$2 limit=$3 length=$4
  if [ "$workload" = ordinary ]; then page=$ordinary_page; else page=$worst_page; fi
  allowed=$((fixed + limit * page))
  used=$("$work/$program" "$workload" "$limit" "$length")
  verdict=ok
  if [ "$used" -gt "$allowed" ]; then verdict="TOO MUCH" failed=1; fi
  echo "$program, $workload, $limit pages, groups of up to $length:" \
    "$((used / 1024)) KB of $((allowed / 1024)), or $((used / limit)) bytes a page: $verdict"
}

for program in plain tasks; do
  check $program ordinary 355000 8  # This holds a million blobs.

  # Most of these limits are just past where one heap or the other grows the table of handles.
  for limit in 64 350 1025 2800 4097 8192; do
    for workload in ordinary tiny refilled shrinking; do
      for length in 1 8; do check $program $workload $limit $length; done
    done
  done
done

exit $failed
