# densestore
An allocator for compressed pages. It links up to eight scattered 4,096-byte pages into a group and lays equal slots across them, so a blob can straddle two pages and no two pages need to be adjacent. Each size, rounded up to a multiple of 16, gets the group length that wastes the smallest fraction. For example, a page holds only one blob of 2,100 bytes, but a group of eight holds fifteen.

Only the pages may be scattered. Each of the store's tables has to be in one block, such as one of 16 MB for the handles of a million blobs. "What has to be in one block" says how large they get.

Add it to a program with `stet add PATH/TO/THIS/FOLDER me/densestore`.

```stet
import me/densestore { Store, page_size }

fn main() {
  var store = Store.new()
  handles = List.filled_by(30, n => store.put([u8(n); 2100]))
  Console.print("{store.pages()} pages")  // 16 pages

  for n in 0..30 by 2 { _ = store.remove(handles[n]) }
  Console.print("{store.compact()} released")  // 8 released

  var buffer = [u8(0); page_size]
  if store.read_into(handles[29], edit buffer) is some(size) {
    Console.print("{size} bytes of {buffer[0]}")  // 2100 bytes of 29
  }
}
```

| Call | What it does |
|-|-|
| `Store.new(max_group_pages = 8)` | Makes an empty store whose groups have at most that many pages, from 1 to 8. |
| `put(blob)` | Copies in 0 to 4,096 bytes and returns a handle. It fails with `:too_large(size)` if the blob is larger, or else `:out_of_handles` if all 2^32 - 1 are used up, or else `:never_fits(pages)` if its size's group has that many pages and the limit is lower, or else `:full(short)` if even a whole compaction would leave it that many pages over the limit. |
| `get(handle)` | Returns a copy of the blob, or none if it has been removed. |
| `read_into(handle, edit buffer)` | Does the same without allocating, and returns the size. It fails if the buffer is too small. |
| `size_of(handle)` | Returns the blob's size, or none. |
| `remove(handle)` | Removes the blob, or returns false if it was already gone. An empty group's pages are released at once. |
| `clear()` | Empties the store, gives back its tables, and returns how many pages it released. It keeps the limit and the longest group length, and every earlier handle stays gone. It can't fail, and needs no memory. |
| `compact()` | Empties sparse groups into fuller ones, and returns how many pages it released. Handles stay valid. |
| `compact_in_part(wanted)` | Releases one group at a time, until it has released at least that many pages or has no group to spare, and returns how many it released. |
| `reclaimable_pages()` | Says what `compact` would return, without moving anything. |
| `set_page_limit(limit)` | Limits `pages()`, compacting in part by any excess. It fails with `LimitTooLow { short }` if even a whole compaction wouldn't be enough. |
| `page_limit()`, `lift_page_limit()` | Read the limit, and lift it. A new store has none. |
| `pages_short(size)` | Says how many pages short a `put` of that size would be, without changing anything. It's 0 if there's room, or compacting would make it. It takes any size from 0 up, and fails with `:too_large` or `:never_fits` just as `put` would. It takes no notice of whether handles are left. |
| `pages()`, `blob_count`, `stored_bytes` | Say what the store holds. |
| `layout_for(size, max_group_pages = 8)` | Returns the pages, slots and slot size of that size's groups. |

Use a handle only with the store that it came from, since another may read it as one of its own. demo/main.stet is a longer example: `stet build demo/main.stet -o tmp/demo && tmp/demo`.

## Living at a limit
Pages come from the program's heap, and a limit is how you bound them. It counts `pages()`, and not the store's tables, so see "How much memory to allow" below. When a `put` needs a new group that would go over, the store first compacts in part by the excess. If even a whole compaction wouldn't be enough, the `put` fails and changes nothing, and it's up to you what to remove.

```stet
import me/densestore { Handle, PutError, Store }

// Stores a blob, removing the oldest ones for as long as the store is full.
fn put_newest(edit store: Store, edit handles: Deque<Handle>, blob: [u8]) {
  loop {
    handle = store.put(blob) catch :full(short) {
      oldest = handles.pop_front() else fail PutError.full(short)
      _ = store.remove(oldest)
      continue
    }

    handles.push_back(handle)
    return
  }
}

fn main() {
  var store = Store.new(), handles = Deque<Handle>()
  store.set_page_limit(16)
  for n in 0..100 { put_newest(edit store, edit handles, [u8(n); 2100]) }
  Console.print("{store.blob_count} blobs in {store.pages()} pages")  // 30 blobs in 16 pages

  // This size needs a group of its own, so a whole group's worth of old blobs has to go.
  Console.print("{store.pages_short(2900)} pages short")  // 5 pages short
  put_newest(edit store, edit handles, [u8(0); 2900])
  Console.print("{store.blob_count} blobs in {store.pages()} pages")  // 16 blobs in 13 pages
}
```

Removing blobs can always make room for a put that's `:full`. If a size's group has more pages than the limit, the put fails with `:never_fits` instead, which this loop passes on without removing anything. Every size can fit if the limit is at least `max_group_pages`.

Compacting in part looks at the sparsest group of each size whose blobs fit in one group fewer. It empties the one with the fewest blobs for each of its pages, or on a tie the one with smaller slots, and then looks again. It releases whole groups, so it may give back up to seven pages more than it needs to.

### Which longest group to choose
Each size in use needs a whole group, so with mixed sizes and a small limit, long groups leave a full store mostly empty. Choose by your limit:

| Limit, in pages | Choose |
|-|-|
| 64 to 127 | `Store.new(1)` |
| 128 to 767 | `Store.new(2)` |
| 768 to 2,047 | `Store.new(3)` |
| 2,048 to 8,191 | `Store.new(4)` |
| 8,192 and up | `Store.new(8)` |

That was within 3 points of the best choice at every limit that was tried, with the loop above and blobs spread evenly from 30 to 2,800 bytes. These are the shares of the limit that the blobs filled, on average. To repeat them, run `stet build bench/fill.stet -o tmp/fill && tmp/fill`, which also takes other limits as arguments.

| Limit | Groups of 1 | Up to 2 | 3 | 4 | 5 | 6 | 7 | 8 |
|-|-|-|-|-|-|-|-|-|
| 64 | 56% | 53% | 32% | 22% | 13% | 11% | 8% | 7% |
| 128 | 61% | 64% | 45% | 32% | 17% | 14% | 10% | 8% |
| 256 | 65% | 75% | 65% | 52% | 29% | 23% | 13% | 11% |
| 512 | 68% | 82% | 81% | 75% | 62% | 54% | 32% | 23% |
| 1,024 | 70% | 85% | 88% | 86% | 82% | 79% | 72% | 68% |
| 2,048 | 70% | 87% | 91% | 91% | 90% | 89% | 86% | 85% |
| 4,096 | 70% | 87% | 92% | 93% | 93% | 93% | 92% | 91% |
| 8,192 | 70% | 87% | 93% | 94% | 95% | 95% | 95% | 94% |
| 16,384 | 70% | 88% | 93% | 94% | 96% | 96% | 96% | 96% |

If your blobs have only a few sizes, they need only a few groups, so long ones pay at a smaller limit.

### How much memory to allow
**Allow 4 MB, plus 5 KB for each page of the limit with ordinary sizes, or 16 KB for each page at the worst.** So 64 MB is enough for a limit of 12,288 pages, or 3,840 at the worst.

Ordinary sizes are those spread evenly from 30 to 2,800 bytes. The worst are blobs of 16 bytes or fewer, whose tables take more than their pages do. Use that figure if the store may ever fill up with small blobs, since only `clear` shrinks the tables.

The rule is measured, and nothing enforces it. It covers how much the store raised its process's peak resident memory on 64-bit Linux, including its tables and the heap's own costs. With limits of over 1,000 pages, that was 4.1 to 4.5 KB a page for ordinary sizes, and 8.4 to 12.9 KB for three workloads of small blobs. A program that uses tasks has a different heap, and is usually nearer the higher figures. To repeat them, run `test/memory.sh`.

It leaves out:
- The handles that you keep. Each takes 16 bytes, and a page can hold 256 blobs, so they can add 4 KB a page, and more while a list of them grows.
- The rest of your program, including the copies that `get` returns. Don't count on it being able to use the pages that the store has just released, since the heap may keep them for a while.
- Address space that the heap has reserved but not touched.

## Speed and memory
Putting, reading and removing take constant time, apart from the occasional growth of a table. Compacting takes time for each blob that it moves, whether you ask for it or the limit does, and emptying for each page that it releases and for the size of the tables. These are one machine's times for a million blobs of about 1,500 bytes, where most of the time goes on cache misses. To repeat them, run `stet build bench/main.stet -o tmp/bench && tmp/bench 1048576`.

| | Store | A separate allocation for each blob |
|-|-|-|
| Put | 180 ns | 160 ns |
| Read at random, and compare | 890 ns | 550 ns |
| Replace at random | 660 ns | 460 ns |
| Compact, after removing half | 70 ms in all | |

On a first run, while the system was still supplying fresh memory, a put took about 1,100 ns.

On a machine where that compaction took 105 ms, compacting in part by ten pages took 8 µs, a put of a whole page that had to make room took 2 µs on average, and a put that was refused took 370 ns. With 16,384 blobs, those were 6 µs, 2 µs and 360 ns.

On a machine where the compaction took 150 ms, emptying the store of all million blobs took 70 ms.

Those blobs fill 98% of the pages. After half are removed at random they fill 53%, and after a compaction 98% again.

- Each size in use keeps at least one group, and one of each comes to 591 pages. So a store of a few megabytes is smaller with `Store.new(4)`, where that's 175.
- `pages()` doesn't count the store's own tables, which "How much memory to allow" covers. The tables of handles and groups are reused, and only `clear` shrinks them. An emptied store takes about 30 KB, as a new one does.
- A `Handle` takes 16 bytes. Half of that says which filling of the store it's from, so that an emptied store needn't remember its old handles.
- A released page goes back to the program's heap, which decides when to return it to the system.

### What has to be in one block
Each page is an allocation of its own, and may be anywhere. Each of these tables needs one block of adjacent addresses:

| Table | It holds | Its block takes |
|-|-|-|
| Handles | 12 bytes a blob | Up to 25 bytes a blob |
| Groups | 96 bytes a group | Up to 200 bytes a group |
| Where each group stands, and each size's order of fullness | 4 bytes a group in each | About twice that at most |
| Each group's slots | 8 bytes a slot | Up to 2 KB |
| Those that every store starts with | | About 30 KB between them |

The first three go by the most blobs or groups that the store has held since it was new or emptied. A full one doubles during a `put`, which may need the old block and the new one at once. A million blobs took a block of 16 MB for their handles, and 262,144 whole pages, each in a group of its own, took one of 32 MB for their groups. With a limit, the largest block is at most about 200 bytes for each page of it with ordinary sizes, and 6.3 KB at the worst.

Apart from that, the heap may ask the system for many pages at once. In a store of 1.5 GB, it asked for up to 24 MB at a time.

## What's proved
These hold for every store, after any calls, apart from the gaps listed below them. A *layout* is a group's length and the size of its slots, and sizes with the same layout share their groups. The claims are in densestore.stet, and those about whole histories are in proved.stet.
- **Every blob returns byte for byte** until it's removed or the store is emptied, even if it's split between two pages. `put` and `remove` leave every other blob as it was. Compacting, in whole or in part, and setting or lifting the limit leave them all.
- **A removed handle never reads or removes anything again,** and nor does one from before a `clear`. `put` never returns the same handle twice.
- **`read_into`** returns none exactly when the blob is gone, and fails exactly when the buffer is too small. Otherwise it returns the blob's size and copies its bytes. It changes nothing else in the buffer, and never allocates. `get` and `size_of` agree with it.
- **`put` fails only if the blob is larger than a page, the store is out of handles, the blob never fits, or the store is full,** and reports the first of those that applies. A blob never fits exactly when its group has more pages than the limit, and the failure says how many.
- **If a put is full, removing blobs can make room for it.** It succeeds once they've all been removed, if not before, and a store with no blobs is never full.
- **Handles run out only if all 2^32 - 1 entries in their table are in use or retired,** or the store has been filled and emptied 2^64 - 1 times. An entry is retired after it has held 2^31 - 1 blobs.
- **A call that fails changes nothing,** and nor does removing a blob that's gone.
- **Each blob is in a group of the permitted length that wastes least** for its rounded size, or the shortest of several that do. That's the layout which `layout_for` returns, and it has as many slots as fit.
- **A new blob goes into the fullest group** of its layout that has room. `put` takes pages only if there's none, and then takes one group's. No empty group is ever kept.
- **`compact` leaves each layout with as few groups as its blobs fit in.** It makes no new group, and releases none that was fuller than one it keeps of the same layout. It only moves the blobs of the groups that it releases, and each goes into the fullest group that has room.
- **`compact` never increases `pages()`,** and returns exactly how much it fell, which is what `reclaimable_pages` said.
- **The store never holds more pages than its limit,** even just after it has taken a group in the middle of a `put`. A new store has no limit, and only `set_page_limit` and `lift_page_limit` change it.
- **A put or a limit is refused for want of pages exactly when a whole compaction wouldn't make room.** The failure says how many pages would still be missing, unless the blob never fits.
- **`pages_short` never panics for a size from 0 up, and agrees with `put`** as long as there are handles left. It fails in the same way if the blob is too large or never fits, gives the same number if the store is full, and otherwise gives 0.
- **A put or a new limit compacts only if the store would go over the limit,** and stops as soon as it wouldn't. Groups are released whole, so that may be up to seven pages more than it needs.
- **`compact_in_part` stops as soon as it has enough,** and no sooner unless there's no group to spare. It returns exactly how much `pages()` fell. Each group that it empties is the one that the rule in "Living at a limit" picks, and it only moves those groups' blobs.
- **`clear` leaves no blob, no byte and no page, and none reclaimable,** and returns exactly what `pages()` was. It keeps the limit and the longest group length, and leaves no entry in the table of handles taken or retired.
- **The counts are right.** `pages()` is the number of pages in the store's groups, and `blob_count` and `stored_bytes` are the number and total size of its blobs.
- **No call panics,** as long as there's memory and it isn't given one of the out-of-range numbers listed below. A program that says `must not panic` can use the package. Many indexes and sums are still tested at run time, but none of those tests can fail.
- **Of the calls above, only `Store.new`, `put` and `get` allocate.** So a program that has no memory left can still make all the others. The part of `put` that can fail doesn't allocate either.

The proofs stop here:
- They don't cover running out of memory. Pages and tables come from the program's heap, and if `Store.new`, `put` or `get` finds it exhausted, the program stops. A limit doesn't reserve its pages, and doesn't count the tables, which for blobs of 16 bytes or fewer take more memory than the pages do.
- These numbers are a bug in the caller: a negative size for `pages_short`, a size outside 0 to 4,096 for `layout_for`, a group length outside 1 to 8 for `layout_for` or `Store.new`, and a negative number of pages for `compact_in_part` or `set_page_limit`. If its compiler can't rule one out, it's checked at run time where it's passed, and panics there.
- They count a page as released once it's in none of the store's groups. That its memory then goes back to the heap has only been measured by hand.
- They don't tie a handle to its store. One from another store can't cause a panic, but it may read or remove a blob.

## What's only tested
- That the store packs real sizes tightly. test/scale.sh checks the contents and density of a store of 262,144 blobs, and runs one at its limit.
- The advice on which longest group to choose. test/fill.sh checks it at 33 limits from 64 to 16,384 pages, and repeats its figures.
- The rule for how much memory to allow. test/memory.sh checks it on four workloads, which needn't include the very worst.
- How large the blocks get. test/blocks.sh checks the tables of handles and groups, if strace is installed. The other tables' sizes are worked out from the code.
- That `clear` gives back the tables. A test checks that filling an emptied store asks for just as much memory as filling a new one, and its size was measured by hand.
- That a `put` which fails needs no memory from start to finish.
- That a page is 4,096 bytes, sizes are rounded to 16, and groups have up to 8 pages by default. The claims share those constants with the code.
- The wording of the failures.

The tests also run a store beside plain models, on generated steps and long random runs. They reach the failure for running out of handles with a smaller table, or one that starts near its last emptying. slow/no_panics.sh proves a program that adds the package and says `must not panic`. The times above are only measured, and so is how they depend on what the store holds.
