#!/bin/sh
# Follows README.md's advice on which longest group to choose for a limit, and checks that the store
# then fills within 3 points as much of its limit as it would with the best choice. It also checks
# that README.md's figures are the ones that the benchmark prints.
set -e

work=$(mktemp -d)
trap 'rm -rf "$work"' EXIT
stet build bench/fill.stet -o "$work/fill"

"$work/fill" > "$work/table"
if grep -vxFf README.md "$work/table"; then
  echo "README.md doesn't have the rows above"
  exit 1
fi

# These go up from 64 pages in steps of a half or a third, with the page below each one too, since
# advice is at its worst just before it changes.
limits=64
for power in 64 128 256 512 1024 2048 4096 8192; do
  limits="$limits $((power * 3 / 2 - 1)) $((power * 3 / 2)) $((power * 2 - 1)) $((power * 2))"
done

"$work/fill" $limits > "$work/measured"
cat "$work/measured"

# The advice is in rows such as "| 128 to 767 | `Store.new(2)` |".
awk -F '|' '
  function number(text) { gsub(/,|Store\.new\(|`/, "", text); return text + 0 }

  FILENAME == "README.md" {
    if ($2 ~ /^ [0-9]/ && $3 ~ /^ `Store\.new\([1-8]\)` $/) {
      from[++rows] = number($2)
      choice[rows] = number($3)
    }

    next
  }

  FNR > 2 {
    limit = number($2)
    advised = 0
    for (row = 1; row <= rows; row++) if (limit >= from[row]) advised = choice[row]
    if (!advised) {
      print "README.md has no advice for " limit " pages"
      failed = 1
      next
    }

    for (other = 1; other <= 8; other++) {
      if (number($(other + 2)) > number($(advised + 2)) + 3) {
        print "At " limit " pages, the advised " advised " fills" $(advised + 2) "and " other " fills" $(other + 2)
        failed = 1
      }
    }
  }

  END { exit failed }
' README.md "$work/measured"
