// Emptying the store.
import densestore { Handle, Store }
import sim
import ./checked { Checked, fill_seven_pages }

test "emptying returns the pages that the store held, and then 0" {
  var checked = Checked.new()
  expect checked.clear() == 0
  checked.put_many(30, 2100)
  checked.put(4096)
  expect checked.clear() == 17
  expect checked.clear() == 0
}

test "emptying a sparse store leaves nothing to compact, and new blobs pack tightly" {
  var checked = Checked.new()
  checked.add_groups(1100, [1, 1])
  expect checked.pages() == (6, 3)
  expect checked.clear() == 6
  expect checked.store.compact() == 0

  checked.put_many(11, 1100)
  expect checked.pages() == (3, 0)
}

test "an emptied store keeps its limit, and becomes full as it did before" {
  var checked = Checked.new()
  checked.set_limit(8)
  checked.put_many(15, 2100)
  expect checked.store.pages_short(4096) == 1
  expect checked.clear() == 8
  expect checked.store.page_limit() == 8 and checked.store.pages_short(4096) == 0
  checked.put_many(15, 2100)
  expect checked.put(2100) fails :full(8)
}

test "a blob that never fits still doesn't once the store is emptied" {
  var checked = Checked.new()
  _ = fill_seven_pages(edit checked)
  expect checked.clear() == 7
  expect checked.store.pages_short(2100) fails :never_fits(8)
  expect checked.put(2100) fails :never_fits(8)
  checked.put(2900)
  expect checked.put(1100) fails :full(1)
}

test "an emptied store keeps its longest group length" {
  var checked = Checked.new(Store.new(4))
  checked.put_many(8, 2100)
  expect checked.clear() == 8 and checked.store.page_limit() is none
  checked.put(2100)
  expect checked.pages() == (4, 0)
}

test "a handle from before an emptying never reads or removes a later blob" {
  var checked = Checked.new(), buffer = [u8(0); 8]
  removed = checked.put(4)
  checked.remove(removed)
  var earlier: List<Handle> = [removed, checked.put(4)]
  for _ in 0..20 {
    expect checked.clear() == 1
    for _ in 0..2 {
      handle = checked.put(4)
      expect not earlier.has(handle)
      for gone in earlier {
        edit store = checked.store
        expect store.get(gone) is none and store.size_of(gone) is none and not store.remove(gone)
        expect store.read_into(gone, edit buffer) is none and buffer == [0; 8]
      }

      // The next put takes the same entry, one generation on.
      checked.read_back()
      checked.remove(handle)
      earlier.push(handle)
    }

    earlier.push(checked.put(4))
  }
}

// A table that had kept any of its memory wouldn't have to ask for as much again. The puts go
// straight to the store, so that only its own memory is counted.
test "an emptied store has to grow its tables again, just as a new one does" {
  (removes_each, released) = each((false, 2737), (true, 0))
  var checked = Checked.new(), bytes_to_fill = List<Int>(), handles = List<Handle>()
  for _ in 0..2 {
    bytes_to_fill.push(sim.bytes_allocated(() => {
      handles = List.filled_by(100_000, _ => checked.store.put([u8(1); 100]))
    }))

    if removes_each {
      for handle in handles { expect checked.store.remove(handle) }
    }

    expect checked.clear() == released
  }

  expect bytes_to_fill[1] == bytes_to_fill[0]
}
