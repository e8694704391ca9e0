# Notes

## Open questions
- **Is a "size" a blob's exact size, or a slot's?** We take it to be a slot's. A blob's size is rounded up to a multiple of 16 bytes, and the group length is chosen for that. Going by exact sizes, 1,185 of the 4,096 would get another length. For example, nine blobs of 3,640 bytes take nine pages, and could fit in eight. But that would make 554 kinds of group in place of 120, each with a partly filled group of its own. With the benchmark's sizes, a simulation of it held 28% more pages for 10,000 blobs, 4% more for 100,000, and 0.1% fewer for a million.
- **Which group lengths are permitted?** SPEC.md says "a few" pages. We permit 1 to 8, and a caller can lower the 8 for a store.
- **How large is a page?** We use 4,096 bytes. A blob can be as large as one page and no larger, since a page that compression would grow is better stored as it is.
- **What should happen when memory runs out?** SPEC.md doesn't say. Pages come from the program's heap, so a `put` that finds none can't fail, and stops the program instead. To change that, the caller would have to supply the pages and the tables' memory.
- **Should a store refuse another store's handle?** SPEC.md doesn't say, and it doesn't. The first handles of any two stores are equal, so a caller that mixes them up reads or removes the wrong blob, with no error. To refuse one, `Store.new` would need an id from its caller, and each handle would grow from 8 bytes to 12 to carry it.

## Rules that must always hold
1. I get back exactly the bytes that I stored, even if they were split between two pages or moved by a compaction, and whatever happens to other blobs.
2. Once I've removed a blob, its handle never reads or removes anything again.
3. Each size uses the permitted group length that wastes the smallest fraction of its pages.
4. Compaction never increases the number of pages, and tells me exactly how many it released.
5. The store holds no page that it can do without: it takes pages only when a size has no free slot, releases a group as soon as it's empty, and after a compaction each size has as few groups as its blobs fit in.
6. A new blob goes into the fullest group that has room, and compaction moves blobs from the sparsest groups into the fullest.
7. No call panics while there's memory, since I may be a kernel.
8. I can read into my own buffer, remove and compact when I have no memory left.

## Other rules
- If two group lengths waste the same fraction, the shorter is used.
- An empty blob can be stored, and takes the smallest slot.
- A call that fails changes nothing.
- An entry in the table of handles is retired once it has held 2^31 - 1 blobs, so that no handle is returned twice. It then counts against the limit of 2^32 - 1 for good.
