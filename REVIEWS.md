# Reviews

## 2027-01-07, at d143513
No bug found. I read all the code and its claims, and called the package from a separate program.

### What I tried
- Every size from 0 to 4,096 with every longest group length: fill three groups, remove two blobs in three, compact, read back and empty. The layouts matched a separate calculation.
- 20 million random calls beside a new model, with edge sizes, limits from 0 to the largest Int, and dead handles. Every byte, count and refusal agreed.
- Over 2^31 puts and removals in one entry of the table of handles, which retires it. No old handle came back.
- Filling and emptying up to 20 million blobs, several times over. After a million blobs, an emptied store took exactly as much of the heap as a new one, about 30 KB.
- A task with 12 KB left under its memory limit. Reading, removing, compacting, emptying, setting a limit and a refused put all worked.
- README.md's two examples, its figures of 591 and 175 pages, and slow/no_panics.sh. All were right.

### For the owner to decide
README.md names the first five of these gaps, so they aren't bugs, but each could hurt a caller.
1. **A limit doesn't count the tables, and a put that finds no memory stops the program.** With a limit of 8,192 pages (32 MB) and 64 MB of heap, putting 16-byte blobs ran out of memory before the store was full. With 1,500-byte blobs, 34 MB was enough.
2. **A handle works on the wrong store.** Put "mine" in one new store and "theirs" in another. Given the first handle, the second store returns "theirs", and removes it.
3. **A limit that's shorter than a group makes README.md's `put_newest` drop everything.** With a limit of 7 and 100 blobs of 100 bytes, a blob of 2,100 bytes removed all 100 and then failed. `:full` doesn't tell "remove something" from "this can never fit".
4. **`pages_short(4097)` panics,** where a put of that size fails with `:too_large`. A caller that asks first about a page that grew when it was compressed has to check the size itself.
5. **The heap keeps some of what `clear` gives back.** After emptying a million blobs of 1,500 bytes, the process still held 12 MB the first time and 55 MB after that, down from 1.5 GB. It began with under 1 MB.
6. **The tables do need adjacent memory,** though README.md begins by saying that nothing does. The table of handles is one block, of at least 12 MB for a million blobs. I read this in the code, and saw no harm from it where there's virtual memory.

## 2027-01-07, at 31918cb
No bug found. I read the code again, and tried what the review above didn't, from programs that add the package.

### What I tried
- Four cores sharing one locked store with a limit, for 4 million steps that put, read, remove, compact and empty. Every blob came back whole, and the store kept to its limit.
- The same 800,000 random steps in a development build, an optimized build, a release, JavaScript and Wasm. Every blob came back whole, and all five gave the same counts and refusals.
- Copying a store, forging a handle and changing `blob_count` from outside. None of those compiles.
- `compact_in_part` of the largest Int beside `compact`, on up to a million blobs, with all sizes, one size, and from 1% to 99% of the blobs kept. It left as many pages, and took at most about twice as long.
- Putting and removing one blob over and over, so that each put takes a new group. A pair took under 1 µs, against 30 to 70 ns where the group has room.
- Filling a store to a limit of 256 MB with each size from 128 to 4,096 in steps of 16, upwards and downwards, keeping one blob in a hundred each time. The process peaked at under 400 MB.
- The ticket's "as fast as today", by five runs of the benchmark from before `clear` was added and five from after. I saw no difference beyond the noise.
- README.md's advice that a store of a few megabytes is smaller with `Store.new(4)`. It held from 1 MB to 16 MB.

### For the owner to decide
README.md gives the cause of the first two, and the third is the heap's doing, so they aren't bugs. But each could hurt a caller, and README.md doesn't say how large they are.
1. **The rest of the program can't always use what a compaction has just released.** I put 300,000 blobs of 1,000 to 2,000 bytes, removed half at random, and compacted. `pages()` fell from 437 MB to 218 MB, but the process still held all its 483 MB. Asking straight away for 190 MB in blocks of 64 KB took it to 684 MB, past its `STET_MEMORY` of 512 MB, though it wasn't stopped. Blocks of 4,096 bytes did reuse the pages, and after a second's sleep the process was down to 309 MB. When I removed the oldest half instead, the same request took it to only 476 MB.
2. **With a small limit and mixed sizes, a full store is mostly empty.** Each layout in use needs a whole group. I gave README.md's `put_newest` a million blobs of 30 to 2,800 bytes, and one put removed as many as 127 others. A limit of 256 pages is well above the least that README.md advises, and there the default store held a sixth of what one with single pages did. These are the shares of the limit that held blobs' bytes, on average:

   | Limit | `Store.new()` | `Store.new(4)` | `Store.new(1)` |
   |-|-|-|-|
   | 64 pages | 7% | 28% | 67% |
   | 256 | 12% | 61% | 71% |
   | 1,024 | 68% | 86% | 74% |
   | 4,096 | 91% | 93% | 75% |

3. **Pages and tables aren't all that a store costs.** README.md gives about 30 bytes a blob for the tables. With a million blobs of the benchmark's sizes, the process held 62 bytes a blob beyond its 1,454 MB of pages. With one `tasks.sleep` added to the same program, that was 142 bytes, or 9% more than the pages. A caller that sets a limit from the memory it has needs to leave that much room.
