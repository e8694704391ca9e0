// The one way that these tests fill and thin a store.
//
// Unless a test says otherwise, groups have up to 8 pages. A group then holds:
//
//     Bytes a blob    0  100  1,100  2,048  2,049 to 2,176  2,177  2,900  4,096
//     Blobs         256  256     11      2              15     13      7      1
//     Pages           1    7      3      1               8      7      5      1
import densestore { Handle, Store, layout_for }
import random
import sim

// A store, and the blobs that should be in it. Each of these methods ends by reading them all back.
pub unique type Checked {
  pub store: Store,
  blobs: Map<Handle, List<u8>> = Map(),
  rng: random.Rng = random.new(1),
}

pub fn Checked.new(take store: Store = Store.new()) -> Checked { Checked { store } }

pub fn Checked.read_back(self) {
  expect @store.blob_count == @blobs.size
  for handle, blob in @blobs { expect @store.get(handle) == blob }
}

pub fn Checked.put(edit self, size: Size) -> ignorable Handle {
  blob = @rng.bytes(size)
  handle = @store.put(blob)
  @blobs[handle] = blob
  @read_back()
  handle
}

pub fn Checked.remove(edit self, handle: Handle) {
  expect @store.remove(handle) and @blobs.swap_remove(handle) is not none
  @read_back()
}

pub fn Checked.compact_in_part(edit self, wanted: Int) -> Size {
  released = @store.compact_in_part(wanted)
  @read_back()
  released
}

pub fn Checked.set_limit(edit self, limit: Int) {
  @store.set_page_limit(limit)
  @read_back()
}

// Every emptying has to leave nothing, and to need no memory.
pub fn Checked.clear(edit self) -> Size {
  released = without_memory(() => @store.clear())
  @blobs = Map()
  expect @store.stored_bytes == 0 and @pages() == (0, 0)
  released
}

// The pages that the store holds, and how many of them are reclaimable.
pub fn Checked.pages(self) -> (Int, Int) {
  @read_back()
  (@store.pages(), @store.reclaimable_pages())
}

pub fn Checked.put_many(edit self, count: Size, size: Size) -> ignorable List<Handle> {
  List.filled_by(count, _ => @put(size))
}

// Puts that many blobs, and then removes all but those whose numbers are kept.
pub fn Checked.put_and_thin(edit self, count: Size, size: Size, is_kept: fn(Int) -> Bool) {
  for i, handle in @put_many(count, size) {
    if not is_kept(i) { @remove(handle) }
  }
}

// Fills a group for each count, and thins it until it has that many blobs left.
pub fn Checked.add_groups(edit self, size: Size, counts: [Int]) {
  slots = layout_for(size).slots
  @put_and_thin(counts.size * slots, size, i => i % slots < counts[i / slots])
}

// Three sizes can each spare a group. From the cheapest to empty, those have 3, 8 and 5 pages.
pub fn sparse_store() -> Checked {
  var checked = Checked.new()
  checked.add_groups(1100, [1, 2])
  checked.add_groups(2100, [4, 5])
  checked.add_groups(2900, [3, 3])
  expect checked.pages() == (32, 16)
  checked
}

// Sets a limit of 7, and takes all of it with 100 blobs of 100 bytes. It returns their handles.
pub fn fill_seven_pages(edit checked: Checked) -> Deque<Handle> {
  var handles = Deque<Handle>()
  checked.set_limit(7)
  for handle in checked.put_many(100, 100) { handles.push_back(handle) }
  handles
}

// Returns what the call does, once it has checked that the call took no memory.
pub fn without_memory<T: Plain>(call: fn() -> T) -> T {
  var answer: T? = none
  expect sim.bytes_allocated(() => { answer = call() }) == 0
  answer else panic("the call has returned")
}
