# Notes

## Open questions
- **Is a "size" a blob's exact size, or a slot's?** We take it to be a slot's. A blob's size is rounded up to a multiple of 16 bytes, and the group length is chosen for that. Choosing for each exact size would make 554 kinds of group in place of 120, each with a partly filled group of its own. In a simulation that held 30% more pages for 10,000 blobs, and only broke even at a million.
- **Which group lengths are permitted?** SPEC.md says "a few" pages. We permit 1 to 8, and a caller can lower the 8 for a store.
- **How large is a page?** We use 4,096 bytes. A blob can be as large as one page and no larger, since a page that compression would grow is better stored as it is.
- **What should happen when memory runs out?** SPEC.md doesn't say. Pages come from the program's heap, so `put` can't report that there are none, and a kernel can't recover from it. To change that, the caller would have to supply the pages and the tables' memory.

## Rules that must always hold
1. I get back exactly the bytes that I stored, even if they were split between two pages or moved by a compaction, and whatever happens to other blobs.
2. Once I've removed a blob, its handle never reads or removes anything again.
3. Each size uses the permitted group length that wastes the smallest fraction of its pages.
4. Compaction never increases the number of pages, and tells me exactly how many it released.
5. The store holds no page that it can do without: it takes pages only when a size has no free slot, releases a group as soon as it's empty, and after a compaction each size has as few groups as its blobs fit in.
6. A new blob goes into the fullest group that has room, and compaction moves blobs from the sparsest groups into the fullest.
7. No call panics, since I may be a kernel.
8. I can read into my own buffer, remove and compact when I have no memory left.

## Other rules
- If two group lengths waste the same fraction, the shorter is used.
- An empty blob can be stored, and takes the smallest slot.
- A call that fails changes nothing.
- An entry in the table of handles is retired once it has held 2^31 - 1 blobs, so that no handle is returned twice. It then counts against the limit of 2^32 - 1 for good.
