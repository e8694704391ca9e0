# densestore
An allocator for compressed pages. It links up to eight scattered 4,096-byte pages into a group and lays equal slots across them, so a blob can straddle two pages and nothing needs adjacent memory. Each size, rounded up to a multiple of 16, gets the group length that wastes the smallest fraction. For example, a page holds only one blob of 2,100 bytes, but a group of eight holds fifteen.

Add it to a program with `stet add PATH/TO/THIS/FOLDER me/densestore`.

```stet
import me/densestore { Store, page_size }

fn main() {
  var store = Store.new()
  handles = List.filled_by(30, n => store.put([u8(n); 2100]))
  Console.print("{store.pages()} pages")  // 16 pages

  for n in 0..30 by 2 { _ = store.remove(handles[n]) }
  Console.print("{store.compact()} released")  // 8 released

  var buffer = [u8(0); page_size]
  if store.read_into(handles[29], edit buffer) is some(size) {
    Console.print("{size} bytes of {buffer[0]}")  // 2100 bytes of 29
  }
}
```

| Call | What it does |
|-|-|
| `Store.new(max_group_pages = 8)` | Makes an empty store whose groups have at most that many pages, from 1 to 8. |
| `put(blob)` | Copies in 0 to 4,096 bytes and returns a handle. It fails if the blob is larger, or if all 2^32 - 1 handles are used up. |
| `get(handle)` | Returns a copy of the blob, or none if it has been removed. |
| `read_into(handle, edit buffer)` | Does the same without allocating, and returns the size. It fails if the buffer is too small. |
| `size_of(handle)` | Returns the blob's size, or none. |
| `remove(handle)` | Removes the blob, or returns false if it was already gone. An empty group's pages are released at once. |
| `compact()` | Empties sparse groups into fuller ones, and returns how many pages it released. Handles stay valid. |
| `reclaimable_pages()` | Says what `compact` would return, without moving anything. |
| `pages()`, `blob_count`, `stored_bytes` | Say what the store holds. |
| `layout_for(size, max_group_pages = 8)` | Returns the pages, slots and slot size of that size's groups. |

Use a handle only with the store that it came from, since another may read it as one of its own. demo/main.stet is a longer example: `stet build demo/main.stet -o tmp/demo && tmp/demo`.

## Speed and memory
Putting, reading and removing take constant time, apart from the occasional growth of a table. `compact` takes time for each blob that it moves. These are one machine's times for a million blobs of about 1,500 bytes, where most of the time goes on cache misses. To repeat them, run `stet build bench/main.stet -o tmp/bench && tmp/bench 1048576`.

| | Store | A separate allocation for each blob |
|-|-|-|
| Put | 180 ns | 160 ns |
| Read at random, and compare | 890 ns | 550 ns |
| Replace at random | 660 ns | 460 ns |
| Compact, after removing half | 70 ms in all | |

On a first run, while the system was still supplying fresh memory, a put took about 1,100 ns.

Those blobs fill 98% of the pages. After half are removed at random they fill 53%, and after a compaction 98% again.

- Each size in use keeps at least one group, and one of each comes to 591 pages. So a store of a few megabytes is smaller with `Store.new(4)`, where that's 175.
- `pages()` doesn't count the store's own tables, which take about 30 bytes a blob. The tables of handles and groups are reused, but don't shrink.
- A released page goes back to the program's heap, which decides when to return it to the system.

## What's proved
These hold for every call that returns. That no call panics is only tested, and indexes and sums are checked at run time.
- `layout_for` picks a permitted group length, and no other wastes a smaller fraction for the rounded size. Its slots are large enough, and as many as fit. That the store uses that layout is only tested, on every size.
- `put` refuses a blob only for the two reasons above. Straight after it, `get` returns the same bytes, and any bytes that `read_into` returns are the ones that `get` would.
- Writing or copying a slot puts each byte in its place, even across a page boundary, and changes no other byte in the group.
- Straight after `remove`, the handle finds nothing.
- `pages()` is the number of pages in the store's groups. `compact` never increases it, and returns exactly how much it fell.

## What's only tested
These are tested against plain models, on generated steps and long random runs. test/scale.sh also checks the contents and density of a store of 262,144 blobs.
- A blob keeps its bytes through later calls, including compaction, and a removed handle never finds anything again.
- Groups stay sorted by fullness, new blobs go into the fullest that has room, and compaction empties the sparsest.
- Pages are taken only when a size has no free slot, and are released with a group's last blob.
- Compaction leaves each size with as few groups as its blobs fit in, and `reclaimable_pages` predicts its result.
