# Notes

## Open questions
None.

## Rules that must always hold
1. I get back exactly the bytes that I stored, even if they were split between two pages or moved by a compaction, and whatever happens to other blobs.
2. Once I've removed a blob, by itself or by emptying the store, its handle never reads or removes anything again.
3. Each size uses the permitted group length that wastes the smallest fraction of its pages.
4. Compaction never increases the number of pages, and tells me exactly how many it released.
5. The store holds no page that it can do without: it takes pages only when a size has no free slot, releases a group as soon as it's empty, and after a whole compaction each size has as few groups as its blobs fit in.
6. A new blob goes into the fullest group that has room, and compaction moves blobs from the sparsest groups into the fullest.
7. No call panics while there's memory, since I may be a kernel, unless I pass one of these numbers, which is my own bug: a negative size when I ask how short a put would be, a size outside 0 to 4,096 when I ask for its layout, a longest group length outside 1 to 8, or a negative number of pages as a limit or to compact by.
8. When I have no memory left, I can still read into my own buffer, remove, compact in whole or in part, empty the store, ask how short a put would be, and read, set or lift the limit. A put that fails needs no memory either.
9. The store never holds more pages than its limit, even in the middle of a call.
10. A put or a limit is refused for want of pages only if a whole compaction wouldn't make room, and then nothing changes.
11. Compacting in part stops as soon as it has enough, reports exactly what it released, and leaves every blob readable by its handle.
12. Emptying leaves no blob and no page, and tells me exactly how many pages it released.
13. Emptying never changes the limit or the longest group length.
14. If a put is "full", removing blobs can always make room for it. A store with no blobs is never full.
15. Asking how short a put would be never panics for a size from 0 up, and agrees with the put as long as there are handles left.

## Other rules
- If two group lengths waste the same fraction, the shorter is used.
- An empty blob can be stored, and takes the smallest slot.
- A call that fails changes nothing, and compacts nothing.
- Sizes that have the same layout share their groups, so they count as one size when the store looks for a free slot or a group to spare. A put never makes do with a shorter group, or with a slot of another layout.
- Asking how short a put would be gives the same answer, or the same failure, when there are no handles left.
- An entry in the table of handles is retired once it has held 2^31 - 1 blobs, so that no handle is returned twice. It then counts against the limit of 2^32 - 1 until the store is emptied.
- Emptying gives back the tables too, even if there are no blobs. The store then takes pages, packs blobs and becomes full just as a new one with its settings would.
- So that no handle is returned twice, a store that has been filled and emptied 2^64 - 1 times has no handles left. At one a nanosecond, that would take over 500 years.
