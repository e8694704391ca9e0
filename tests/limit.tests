// Compacting in part, and the limit on pages. A group holds 11 blobs of 1,100 bytes in 3 pages, 2
// of 2,048 in 1, 15 of 2,100 in 8, 7 of 2,900 in 5, or 1 of 4,096 in 1.
import densestore { Handle, Store, layout_for }
import random
import sim

// A store, and the blobs that should be in it. Each of these methods ends by reading them all back.
unique type Checked {
  store: Store = Store.new(),
  blobs: Map<Handle, List<u8>> = Map(),
  rng: random.Rng = random.new(1),
}

fn Checked.read_back(self) {
  expect @store.blob_count == @blobs.size
  for handle, blob in @blobs { expect @store.get(handle) == blob }
}

fn Checked.put(edit self, size: Size) -> ignorable Handle {
  blob = @rng.bytes(size)
  handle = @store.put(blob)
  @blobs[handle] = blob
  @read_back()
  handle
}

fn Checked.remove(edit self, handle: Handle) {
  expect @store.remove(handle) and @blobs.swap_remove(handle) is not none
  @read_back()
}

fn Checked.compact_in_part(edit self, wanted: Int) -> Size {
  released = @store.compact_in_part(wanted)
  @read_back()
  released
}

// Fills a group for each count, and then removes blobs until each group has that many left.
fn Checked.add_groups(edit self, size: Size, counts: [Int]) {
  slots = layout_for(size).slots
  handles = List.filled_by(counts.size * slots, _ => @put(size))
  for i, handle in handles {
    if i % slots >= counts[i / slots] { @remove(handle) }
  }
}

// The pages that the store holds, and how many of them are reclaimable.
fn Checked.pages(self) -> (Int, Int) {
  @read_back()
  (@store.pages(), @store.reclaimable_pages())
}

fn sparse_store() -> Checked {
  var checked = Checked {}
  checked.add_groups(1100, [1, 2])
  checked.add_groups(2100, [4, 5])
  checked.add_groups(2900, [3, 3])
  expect checked.pages() == (32, 16)
  checked
}

test "compacting in part takes the groups with the fewest blobs for each page first" {
  var checked = sparse_store()
  for (wanted, released) in [(0, 0), (1, 3), (1, 8), (100, 5), (1, 0)] {
    expect checked.compact_in_part(wanted) == released
  }

  expect checked.pages() == (16, 0)
}

test "compacting in part stops as soon as it has enough" {
  (wanted, released) = each((3, 3), (4, 11), (11, 11), (12, 16), (Int.max_value(), 16))
  var checked = sparse_store()
  expect checked.compact_in_part(wanted) == released
  expect checked.pages() == (32 - released, 16 - released)
}

test "of two sizes that would move as many blobs for each page, the smaller goes first" {
  var checked = Checked {}
  for (size, left) in each([(1100, 3), (2048, 1)], [(2048, 1), (1100, 3)]) {
    checked.add_groups(size, [left, left])
  }

  expect checked.compact_in_part(1) == 3
  expect checked.compact_in_part(1) == 1
}

test "a sparse group is passed over if its size can't spare it" {
  var checked = Checked {}
  checked.add_groups(2100, [15, 1])
  checked.add_groups(2900, [4, 3])
  expect checked.compact_in_part(1) == 5
  expect checked.compact_in_part(1) == 0
}

test "compacting in part needs no memory" {
  var checked = sparse_store()
  expect sim.bytes_allocated(() => { checked.store.compact_in_part(4) }) == 0
  expect checked.pages() == (21, 5)
}
