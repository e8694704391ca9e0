// Emptying the store. A group holds 256 blobs of 100 bytes in 7 pages, 11 of 1,100 in 3, 15 of
// 2,100 in 8, or 1 of 4,096 in 1.
import densestore { Handle, Store }
import random
import sim

fn Store.put_many(edit self, count: Size, size: Size) -> ignorable List<Handle> {
  blob = List.filled(size, u8(1))
  List.filled_by(count, _ => @put(blob))
}

// Every emptying in this file has to leave nothing, and to need no memory.
fn Store.checked_clear(edit self) -> Size {
  var released: Size = 0
  expect sim.bytes_allocated(() => { released = @clear() }) == 0
  expect @blob_count == 0 and @stored_bytes == 0 and @pages() == 0 and @reclaimable_pages() == 0
  released
}

test "emptying returns the pages that the store held, and then 0" {
  var store = Store.new()
  expect store.checked_clear() == 0
  store.put_many(30, 2100)
  store.put_many(1, 4096)
  expect store.checked_clear() == 17
  expect store.checked_clear() == 0
}

test "emptying a sparse store leaves nothing to compact, and new blobs pack tightly" {
  var store = Store.new(), rng = random.new(1)
  for i, handle in store.put_many(22, 1100) {
    if i % 11 != 0 { expect store.remove(handle) }
  }

  expect store.pages() == 6 and store.reclaimable_pages() == 3
  expect store.checked_clear() == 6
  expect store.compact() == 0

  blobs = List.filled_by(11, _ => rng.bytes(1100))
  handles = blobs.map(blob => store.put(blob))
  expect store.pages() == 3
  for i, handle in handles { expect store.get(handle) == blobs[i] }
}

test "an emptied store keeps its limit, and becomes full as it did before" {
  var store = Store.new()
  store.set_page_limit(8)
  store.put_many(15, 2100)
  expect store.pages_short(4096) == 1
  expect store.checked_clear() == 8
  expect store.page_limit() == 8 and store.pages_short(4096) == 0
  store.put_many(15, 2100)
  expect store.put([u8(1); 2100]) fails :full(8)
}

test "an emptied store keeps its longest group length" {
  var store = Store.new(4)
  store.put_many(8, 2100)
  expect store.checked_clear() == 8 and store.page_limit() is none
  store.put_many(1, 2100)
  expect store.pages() == 4
}

test "a handle from before an emptying never reads or removes a later blob" {
  var store = Store.new(), buffer = [u8(0); 8]
  removed = store.put("gull")
  expect store.remove(removed)
  var earlier: List<Handle> = [removed, store.put("skua")]
  for _ in 0..20 {
    expect store.checked_clear() == 1
    for _ in 0..2 {
      handle = store.put("tern")
      expect not earlier.has(handle)
      for gone in earlier {
        expect store.get(gone) is none and store.size_of(gone) is none and not store.remove(gone)
        expect store.read_into(gone, edit buffer) is none and buffer == [0; 8]
      }

      // The next put takes the same entry, one generation on.
      expect store.get(handle) == "tern".bytes and store.remove(handle)
      earlier.push(handle)
    }

    earlier.push(store.put("skua"))
  }
}

// A table that had kept any of its memory wouldn't have to ask for as much again.
test "an emptied store has to grow its tables again, just as a new one does" {
  (removes_each, released) = each((false, 2737), (true, 0))
  var store = Store.new(), handles = List<Handle>()
  when_new = sim.bytes_allocated(() => { handles = store.put_many(100_000, 100) })
  if removes_each {
    for handle in handles { expect store.remove(handle) }
  }

  expect store.checked_clear() == released
  expect sim.bytes_allocated(() => { handles = store.put_many(100_000, 100) }) == when_new
}
