# Notes

## Open questions
None.

## Rules that must always hold
1. I get back exactly the bytes that I stored, even if they were split between two pages or moved by a compaction, and whatever happens to other blobs.
2. Once I've removed a blob, by itself or by emptying the store, its handle never reads or removes anything again.
3. Each size uses the permitted group length that wastes the smallest fraction of its pages.
4. Compacting, in whole or in part, never increases the number of pages, tells me exactly how many it released, and leaves every handle valid. Compacting in part stops as soon as it has enough.
5. The store holds no page that it can do without: it takes pages only when a size has no free slot, releases a group as soon as it's empty, and after a whole compaction each size has as few groups as its blobs fit in.
6. A new blob goes into the fullest group that has room, and compaction moves blobs from the sparsest groups into the fullest.
7. Emptying leaves no blob and no page, tells me exactly how many pages it released, and keeps the limit and the longest group length.
8. The store never holds more pages than its limit, even in the middle of a call.
9. A put or a limit is refused for want of pages only if a whole compaction wouldn't make room. A call that fails, for that or any other reason, changes nothing and compacts nothing.
10. If a put is "full", removing blobs can always make room for it. A store with no blobs is never full.
11. No call panics while there's memory, since I may be a kernel, unless I pass one of these numbers, which is my own bug: a size outside 0 to 4,096 when I ask for its layout, a longest group length outside 1 to 8, a negative number of pages as a limit or to compact by, or a negative size when I ask how short a put would be. For any other size, asking agrees with the put as long as there are handles left.
12. When I have no memory left, I can still read into my own buffer, remove, compact in whole or in part, empty the store, ask how short a put would be, and read, set or lift the limit. A put that fails needs no memory either.

## Other rules
- An empty blob takes the smallest slot.
- A put never makes do with a shorter group, or with a free slot of another layout, even at the limit.
- Emptying gives back the tables even if there are no blobs. The store then takes pages, packs blobs and becomes full just as a new one with its settings would.
