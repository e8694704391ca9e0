# densestore
This package keeps many small blobs of bytes in as few 4,096-byte pages as it can. It's for a program that compresses idle memory, such as a phone's kernel, and has to hold the results without finding adjacent free pages.

Compressed pages come in awkward sizes, and a page by itself holds only one blob of 2,100 bytes. So the store links up to eight scattered pages into a *group* and lays equal slots across them, and then eight pages hold fifteen. Each size, rounded up to a multiple of 16, gets the group length that wastes least. That length and the size of its slots are a *layout*, and sizes with the same layout share their groups.

## Storing blobs
Add the package to a program with `stet add PATH/TO/THIS/FOLDER me/densestore`. You put a blob in and get a handle, with which you read or remove it. Compacting gives back the pages that removals have left partly empty.

```stet
import me/densestore { Store, page_size }

fn main() {
  var store = Store.new()
  handles = List.filled_by(30, n => store.put([u8(n); 2100]))
  Console.print("{store.pages()} pages")  // 16 pages

  for n in 0..30 by 2 { _ = store.remove(handles[n]) }
  Console.print("{store.compact()} released")  // 8 released

  var buffer = [u8(0); page_size]
  if store.read_into(handles[29], edit buffer) is some(size) {
    Console.print("{size} bytes of {buffer[0]}")  // 2100 bytes of 29
  }
}
```

Use a handle only with the store that it came from. For a longer example, run `stet run demo/main.stet`.

| Call | What it does |
|-|-|
| `Store.new(max_group_pages = 8)` | Makes an empty store with no limit. Its longest group has that many pages, from 1 to 8. |
| `put(blob)` | Copies in 0 to 4,096 bytes and returns a handle, or is refused. |
| `get(handle)`, `size_of(handle)` | Return a copy of the blob, or its size, or none if it has been removed. |
| `read_into(handle, edit buffer)` | Copies the blob into your buffer and returns its size, or none. It fails if the buffer is too small. |
| `remove(handle)` | Removes the blob, or returns false if it was already gone. |
| `clear()` | Empties the store, gives back its tables, and returns how many pages it released. |
| `compact()` | Empties sparse groups into fuller ones, and returns how many pages it released. Handles stay valid. |
| `compact_in_part(wanted)` | Does the same, but stops once it has released that many pages. |
| `reclaimable_pages()` | Says what `compact` would return. |
| `set_page_limit(limit)` | Limits `pages()`, or is refused. |
| `page_limit()`, `lift_page_limit()` | Read the limit, and lift it. |
| `pages_short(size)` | Says how many pages short a put of that size would be, and changes nothing. |
| `pages()`, `blob_count`, `stored_bytes` | Say what the store holds. |
| `layout_for(size, max_group_pages = 8)` | Returns the pages, slots and slot size of that size's groups. |

## Living at a limit
Pages come from the program's heap, and a limit bounds them. When a put or a new limit would leave the store over it, the store first compacts in part by the excess. This program also removes its oldest blobs when that isn't enough.

```stet
import me/densestore { Handle, PutError, Store }

// Stores a blob, removing the oldest ones for as long as the store is full.
fn put_newest(edit store: Store, edit handles: Deque<Handle>, blob: [u8]) {
  loop {
    handle = store.put(blob) catch :full(short) {
      oldest = handles.pop_front() else fail PutError.full(short)
      _ = store.remove(oldest)
      continue
    }

    handles.push_back(handle)
    return
  }
}

fn main() {
  var store = Store.new(), handles = Deque<Handle>()
  store.set_page_limit(16)
  for n in 0..100 { put_newest(edit store, edit handles, [u8(n); 2100]) }
  Console.print("{store.blob_count} blobs in {store.pages()} pages")  // 30 blobs in 16 pages

  // This size needs a group of its own, so a whole group's worth of old blobs has to go.
  Console.print("{store.pages_short(2900)} pages short")  // 5 pages short
  put_newest(edit store, edit handles, [u8(0); 2900])
  Console.print("{store.blob_count} blobs in {store.pages()} pages")  // 16 blobs in 13 pages
}
```

### Refusals
A put fails for the first of these reasons that applies.

| Failure | When it happens |
|-|-|
| `:too_large(size)` | The blob is larger than a page. |
| `:out_of_handles` | All 2^32 - 1 entries in the table of handles are in use or retired, or the store has been filled and emptied 2^64 - 1 times. An entry is retired after it has held 2^31 - 1 blobs. |
| `:never_fits(pages)` | The blob's group has that many pages, and the limit is lower, so removing blobs wouldn't help. A limit of at least `max_group_pages` rules this out. |
| `:full(short)` | The blob needs a new group, and even a whole compaction would leave the store that many pages over the limit. |

A limit fails with `LimitTooLow { short }` if a whole compaction would leave the store that many pages over it.

`pages_short` takes any size from 0 up. It fails as the put would with `:too_large` or `:never_fits`, returns the same number as `:full`, and otherwise returns 0. It takes no notice of whether handles are left.

### Which longest group to choose
Each size in use keeps a whole group. One group of every size comes to 591 pages with `Store.new(8)` and 175 with `Store.new(4)`, so even with no limit, a store of a few megabytes is smaller with the second. Under a small limit, long groups leave a full store mostly empty, so choose by your limit.

| Limit, in pages | Choose |
|-|-|
| 64 to 127 | `Store.new(1)` |
| 128 to 767 | `Store.new(2)` |
| 768 to 2,047 | `Store.new(3)` |
| 2,048 to 8,191 | `Store.new(4)` |
| 8,192 and up | `Store.new(8)` |

That was within 3 points of the best choice at every limit that was tried, with the loop above and *ordinary sizes*, which are spread evenly from 30 to 2,800 bytes. With only a few sizes, long groups pay at a smaller limit. These are the shares of the limit that the blobs filled, on average, as bench/fill.stet prints them.

| Limit | Groups of 1 | Up to 2 | 3 | 4 | 5 | 6 | 7 | 8 |
|-|-|-|-|-|-|-|-|-|
| 64 | 56% | 53% | 32% | 22% | 13% | 11% | 8% | 7% |
| 128 | 61% | 64% | 45% | 32% | 17% | 14% | 10% | 8% |
| 256 | 65% | 75% | 65% | 52% | 29% | 23% | 13% | 11% |
| 512 | 68% | 82% | 81% | 75% | 62% | 54% | 32% | 23% |
| 1,024 | 70% | 85% | 88% | 86% | 82% | 79% | 72% | 68% |
| 2,048 | 70% | 87% | 91% | 91% | 90% | 89% | 86% | 85% |
| 4,096 | 70% | 87% | 92% | 93% | 93% | 93% | 92% | 91% |
| 8,192 | 70% | 87% | 93% | 94% | 95% | 95% | 95% | 94% |
| 16,384 | 70% | 88% | 93% | 94% | 96% | 96% | 96% | 96% |

## Memory
A limit counts only `pages()`, and the store also has tables, which only `clear` shrinks. **Allow 4 MB, plus 5 KB for each page of the limit with ordinary sizes, or 16 KB at the worst.** So 64 MB is enough for 12,288 pages, or 3,840 at the worst. Use the worst figure if the store may ever fill with small blobs, since those of 16 bytes or fewer take more memory in tables than in pages.

Nothing enforces that rule. It covers how much the store raised peak resident memory on 64-bit Linux. Above 1,000 pages, that was 4.1 to 4.5 KB a page for ordinary sizes and 8.4 to 12.9 KB for small blobs, and a program that uses tasks is usually nearer the higher figures. The rule leaves out:
- The handles that you keep. At 16 bytes each they can add 4 KB a page, and more while a list of them grows.
- The rest of your program, including the copies that `get` returns. It can't count on using pages that the store has just released, since the heap may keep them for a while.
- Address space that the heap has reserved but not touched.

**Only the pages may be scattered.** Each table needs one block of adjacent addresses.

| Table | It holds | Its block takes |
|-|-|-|
| Handles | 12 bytes a blob | Up to 25 bytes a blob, and 16 MB for a million |
| Groups | 96 bytes a group | Up to 200 bytes a group, and 32 MB for 262,144 |
| Where each group stands, and each size's order of fullness | 4 bytes a group in each | About twice that at most |
| Each group's slots | 8 bytes a slot | Up to 2 KB |
| Those of a new or emptied store | | About 30 KB between them |

The first three go by the most that the store has held since it was new or emptied. A full one doubles during a put, which may need the old block and the new one at once. The largest block is at most about 200 bytes for each page of the limit with ordinary sizes, and 6.3 KB at the worst. The heap may also ask the system for many pages at once, which was up to 24 MB in a store of 1.5 GB.

## Speed
Putting, reading and removing take constant time, apart from the occasional growth of a table. Compacting takes time for each blob that it moves, even within a put, and emptying for the pages and tables that it releases.

These times are from one run with a million blobs of about 1,500 bytes: `stet build bench/main.stet -o tmp/bench && tmp/bench 1048576`. Puts are several times slower while the system is still supplying fresh memory.

| | Store | A separate allocation for each blob |
|-|-|-|
| Put | 310 ns | 270 ns |
| Read at random, and compare | 1,110 ns | 670 ns |
| Replace at random | 1,040 ns | 500 ns |
| Compact, after removing half | 94 ms in all | |
| Compact in part by ten pages | 7 µs | |
| Put a whole page, compacting to make room | 1.7 µs | |
| Put that's refused as full | 200 ns | |
| Empty the store | 37 ms in all | |

The blobs filled 98% of the pages, then 53% once half were removed at random, and 98% again after compacting.

## What's proved
These hold for every store, after any calls. The claims are in densestore.stet, and those about whole histories are in proved.stet.
- **Every blob returns byte for byte** until it's removed or the store is emptied. `get`, `size_of` and `read_into` agree, and `read_into` changes nothing else in the buffer.
- **A removed blob's handle never reads or removes anything again,** even after a `clear`, and no handle is returned twice.
- **Puts, limits and `pages_short` answer exactly as "Refusals" says,** and `read_into` fails exactly when the buffer is too small. A call that fails changes nothing, and nor does removing a blob that's gone. A put that's full succeeds once every blob is removed, if not before.
- **Each blob is in a group of the permitted length that wastes least** for its rounded size, or the shortest of several that do. That's the layout which `layout_for` returns, and it has as many slots as fit.
- **A new blob goes into the fullest group** of its layout that has room. A put takes a new group only if there's none, and no empty group is kept.
- **Compacting never increases `pages()`,** and returns exactly how much it fell. It makes no new group, releases a layout's sparsest groups first, and moves only their blobs, each into the fullest group that has room. `compact` releases what `reclaimable_pages` said, and leaves each layout with as few groups as its blobs fit in.
- **Compacting in part stops as soon as it has enough,** and no sooner unless there's no group to spare. Groups go whole, so that may be up to seven pages too many. Among the layouts that can spare a group, it empties the one with the fewest blobs for each page first, or on a tie the one with smaller slots.
- **The store never holds more pages than its limit,** even in the middle of a put, and a put or a new limit compacts only by the excess. Only setting or lifting the limit changes it.
- **`clear` leaves no blob, no page and no retired entry,** and returns what `pages()` was. It keeps the limit and the longest group.
- **`pages()`, `blob_count` and `stored_bytes` are right.**
- **No call panics,** apart from the cases below, so a program that says `must not panic` can use the package. Many indexes and sums are still tested at run time, but none of those tests can fail.
- **Only `Store.new`, `put` and `get` allocate,** and the part of `put` that can fail doesn't. So a program with no memory left can make every other call.

### Where the proofs stop
- They don't cover running out of memory. If `Store.new`, `put` or `get` finds the heap exhausted, the program stops. A limit doesn't reserve its pages, or count the tables.
- These numbers are a bug in the caller: a negative one for `pages_short`, `compact_in_part` or `set_page_limit`, a size outside 0 to 4,096 for `layout_for`, and a `max_group_pages` outside 1 to 8. If the caller's compiler can't rule one out, it's checked where it's passed, and panics there.
- They count a page as released once it's in none of the store's groups. That its memory goes back to the heap has only been measured by hand.
- They don't tie a handle to its store. One from another store can't cause a panic, but it may read or remove a blob.

## What's only tested
- test/scale.sh checks that 262,144 blobs of realistic sizes pack tightly.
- test/fill.sh checks the advice on groups at 33 limits, and repeats its figures.
- test/memory.sh checks the rule for memory on four workloads, which needn't include the very worst.
- test/blocks.sh checks the blocks of handles and groups, if strace is installed. The other tables' sizes are worked out from the code.
- Tests check that `clear` gives back the tables, that a put which fails needs no memory from start to finish, and the wording of the failures. An emptied store's size was measured by hand.
- Only tests check that a page is 4,096 bytes, that sizes are rounded to 16 and that groups have up to 8 pages, since the claims share those constants with the code.

The tests also run a store beside a plain model, and use a smaller or nearly spent table to run out of handles. slow/no_panics.sh proves a program that adds the package and says `must not panic`. The times are only measured, and so is how they grow.
