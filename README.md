# densestore
An allocator for compressed pages. It links up to eight scattered 4,096-byte pages into a group and lays equal slots across them, so a blob can straddle two pages and nothing needs adjacent memory. Each size, rounded up to a multiple of 16, gets the group length that wastes the smallest fraction. For example, a page holds only one blob of 2,100 bytes, but a group of eight holds fifteen.

Add it to a program with `stet add PATH/TO/THIS/FOLDER me/densestore`.

```stet
import me/densestore { Store, page_size }

fn main() {
  var store = Store.new()
  handles = List.filled_by(30, n => store.put([u8(n); 2100]))
  Console.print("{store.pages()} pages")  // 16 pages

  for n in 0..30 by 2 { _ = store.remove(handles[n]) }
  Console.print("{store.compact()} released")  // 8 released

  var buffer = [u8(0); page_size]
  if store.read_into(handles[29], edit buffer) is some(size) {
    Console.print("{size} bytes of {buffer[0]}")  // 2100 bytes of 29
  }
}
```

| Call | What it does |
|-|-|
| `Store.new(max_group_pages = 8)` | Makes an empty store whose groups have at most that many pages, from 1 to 8. |
| `put(blob)` | Copies in 0 to 4,096 bytes and returns a handle. It fails with `:too_large(size)` if the blob is larger, or else `:out_of_handles` if all 2^32 - 1 are used up, or else `:full(short)` if even a whole compaction would leave it that many pages over the limit. |
| `get(handle)` | Returns a copy of the blob, or none if it has been removed. |
| `read_into(handle, edit buffer)` | Does the same without allocating, and returns the size. It fails if the buffer is too small. |
| `size_of(handle)` | Returns the blob's size, or none. |
| `remove(handle)` | Removes the blob, or returns false if it was already gone. An empty group's pages are released at once. |
| `compact()` | Empties sparse groups into fuller ones, and returns how many pages it released. Handles stay valid. |
| `compact_in_part(wanted)` | Releases one group at a time, until it has released at least that many pages or has no group to spare, and returns how many it released. |
| `reclaimable_pages()` | Says what `compact` would return, without moving anything. |
| `set_page_limit(limit)` | Limits `pages()`, compacting in part by any excess. It fails with `LimitTooLow { short }` if even a whole compaction wouldn't be enough. |
| `page_limit()`, `lift_page_limit()` | Read the limit, and lift it. A new store has none. |
| `pages_short(size)` | Says how many pages short a `put` of that size would be, without changing anything. It's 0 if there's room, or compacting would make it. |
| `pages()`, `blob_count`, `stored_bytes` | Say what the store holds. |
| `layout_for(size, max_group_pages = 8)` | Returns the pages, slots and slot size of that size's groups. |

Use a handle only with the store that it came from, since another may read it as one of its own. demo/main.stet is a longer example: `stet build demo/main.stet -o tmp/demo && tmp/demo`.

## Speed and memory
Putting, reading and removing take constant time, apart from the occasional growth of a table. `compact` takes time for each blob that it moves. These are one machine's times for a million blobs of about 1,500 bytes, where most of the time goes on cache misses. To repeat them, run `stet build bench/main.stet -o tmp/bench && tmp/bench 1048576`.

| | Store | A separate allocation for each blob |
|-|-|-|
| Put | 180 ns | 160 ns |
| Read at random, and compare | 890 ns | 550 ns |
| Replace at random | 660 ns | 460 ns |
| Compact, after removing half | 70 ms in all | |

On a first run, while the system was still supplying fresh memory, a put took about 1,100 ns.

Those blobs fill 98% of the pages. After half are removed at random they fill 53%, and after a compaction 98% again.

- Each size in use keeps at least one group, and one of each comes to 591 pages. So a store of a few megabytes is smaller with `Store.new(4)`, where that's 175.
- `pages()` doesn't count the store's own tables, which take about 30 bytes a blob at these sizes, and over 100 for a blob that has a page to itself. The tables of handles and groups are reused, but don't shrink.
- A released page goes back to the program's heap, which decides when to return it to the system.

## What's proved
These hold for every store, after any calls. The claims are in densestore.stet, and those about whole histories are in proved.stet.
- **Every blob returns byte for byte** until it's removed, even if it's split between two pages. `put` and `remove` leave every other blob as it was, and `compact` leaves them all.
- **A removed handle never reads or removes anything again,** and `put` never returns the same handle twice.
- **`read_into`** returns none just if the blob is gone, and fails just if the buffer is too small. Otherwise it returns the blob's size and copies its bytes. It changes nothing else in the buffer, and never allocates. `get` and `size_of` agree with it.
- **`put`** fails only if the blob is larger than a page, or if each of the 2^32 - 1 entries in the table of handles has a blob or has been retired, after holding 2^31 - 1 of them. A call that fails changes nothing, and nor does removing a blob that's gone.
- **Each blob is in a group of the length that wastes least** for its rounded size, or the shortest of several that do. That's the layout which `layout_for` returns, and it has as many slots as fit.
- **A new blob goes into the fullest group** of its layout that has room. `put` takes pages only if there's none, and then takes one group's. No empty group is ever kept.
- **`compact` leaves each layout with as few groups as its blobs fit in.** It makes no new group, and releases none that was fuller than one it keeps of the same layout. It only moves the blobs of the groups that it releases, and each goes into the fullest group that has room.
- **`compact` never increases `pages()`,** and returns exactly how much it fell, which is what `reclaimable_pages` said.
- **The counts are right.** `pages()` is the number of pages in the store's groups, and `blob_count` and `stored_bytes` are the number and total size of its blobs.
- **No call panics.** A program that says `must not panic` can use the package. Many indexes and sums are still tested at run time, but none of those tests can fail.
- **Of the calls above, only `Store.new`, `put` and `get` allocate.** So a program that has no memory left can still call `read_into`, `remove` and `compact`.

The proofs stop here:
- They don't cover running out of memory. Pages and tables come from the program's heap, and if `Store.new`, `put` or `get` finds it full, the program stops.
- A size or a group length that's out of range is a bug in the caller. If its compiler can't rule that out, it's checked at run time where it's passed to `layout_for` or `Store.new`, and panics there.
- They count a page as released once it's in none of the store's groups. That its memory then goes back to the heap has only been measured by hand.
- They don't tie a handle to its store. One from another store can't cause a panic, but it may read or remove a blob.

## What's only tested
- That the store packs real sizes tightly. test/scale.sh checks the contents and density of a store of 262,144 blobs.
- That a page is 4,096 bytes, sizes are rounded to 16, and groups have up to 8 pages by default. The claims share those constants with the code.
- The wording of the failures.

The tests also run a store beside plain models, on generated steps and long random runs. They reach the failure for running out of handles with a smaller table. slow/no_panics.sh proves a program that adds the package and says `must not panic`. The times above are only measured.
