#!/bin/sh
# Adds the package to a program that says `must not panic`, as a kernel would, and proves that
# program. The package's own proofs can pass while this fails, if a `proved require` calls ordinary
# code. Run it from the package's folder. It takes a few minutes.
set -e

package=$PWD
work=$(mktemp -d)
trap 'rm -rf "$work"' EXIT
cd "$work"
stet new . tool empty > /dev/null
stet add "$package" me/densestore

cat > src/main.stet <<'END'
must not panic

import me/densestore { Store, layout_for, page_size }

fn main() {
  var store = Store.new(), buffer = [u8(0); page_size]
  handle = store.put("tern")
  Console.print("{store.pages()} of {layout_for(4).pages}, {store.reclaimable_pages()} to spare")
  Console.print("{store.compact_in_part(1)} and {store.compact()} released")
  store.set_page_limit(1)
  Console.print("{store.pages_short(page_size)} short of {store.page_limit() else 0}")
  asked = Env.args().first()?.to_int() else 0
  if asked >= 0 { Console.print("{store.pages_short(asked)} short for {asked} bytes") }
  store.lift_page_limit()
  Console.print("{store.read_into(handle, edit buffer) == store.size_of(handle)}")
  Console.print("{store.get(handle) is not none} {store.remove(handle)}")
  Console.print("{store.clear()} released")
}
END

stet prove --thorough
