# Reviews

## 2027-01-07, at d143513
No bug found. I read all the code and its claims, and called the package from a separate program.

### What I tried
- Every size from 0 to 4,096 with every longest group length: fill three groups, remove two blobs in three, compact, read back and empty. The layouts matched a separate calculation.
- 20 million random calls beside a new model, with edge sizes, limits from 0 to the largest Int, and dead handles. Every byte, count and refusal agreed.
- Over 2^31 puts and removals in one entry of the table of handles, which retires it. No old handle came back.
- Filling and emptying up to 20 million blobs, several times over. After a million blobs, an emptied store took exactly as much of the heap as a new one, about 30 KB.
- A task with 12 KB left under its memory limit. Reading, removing, compacting, emptying, setting a limit and a refused put all worked.
- README.md's two examples, its figures of 591 and 175 pages, and slow/no_panics.sh. All were right.

### For the owner to decide
README.md names the first five of these gaps, so they aren't bugs, but each could hurt a caller.
1. **A limit doesn't count the tables, and a put that finds no memory stops the program.** With a limit of 8,192 pages (32 MB) and 64 MB of heap, putting 16-byte blobs ran out of memory before the store was full. With 1,500-byte blobs, 34 MB was enough.
2. **A handle works on the wrong store.** Put "mine" in one new store and "theirs" in another. Given the first handle, the second store returns "theirs", and removes it.
3. **A limit that's shorter than a group makes README.md's `put_newest` drop everything.** With a limit of 7 and 100 blobs of 100 bytes, a blob of 2,100 bytes removed all 100 and then failed. `:full` doesn't tell "remove something" from "this can never fit".
4. **`pages_short(4097)` panics,** where a put of that size fails with `:too_large`. A caller that asks first about a page that grew when it was compressed has to check the size itself.
5. **The heap keeps some of what `clear` gives back.** After emptying a million blobs of 1,500 bytes, the process still held 12 MB the first time and 55 MB after that, down from 1.5 GB. It began with under 1 MB.
6. **The tables do need adjacent memory,** though README.md begins by saying that nothing does. The table of handles is one block, of at least 12 MB for a million blobs. I read this in the code, and saw no harm from it where there's virtual memory.
