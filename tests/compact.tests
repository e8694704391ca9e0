// Compacting, in whole and in part.
import densestore { Store }
import ./checked { Checked, sparse_store }

test "an empty store has nothing to compact" {
  var store = Store.new()
  expect store.reclaimable_pages() == 0 and store.compact() == 0 and store.pages() == 0
}

test "compaction releases the pages of sparse groups, and keeps every handle" {
  var checked = Checked.new()
  checked.put_and_thin(60, 2100, i => i % 4 == 0)
  expect checked.pages() == (32, 24)
  expect checked.store.compact() == 24 and checked.pages() == (8, 0)
  expect checked.store.compact() == 0 and checked.pages() == (8, 0)
}

test "compacting in part takes the groups with the fewest blobs for each page first" {
  var checked = sparse_store()
  for (wanted, released) in [(0, 0), (1, 3), (1, 8), (100, 5), (1, 0)] {
    expect checked.compact_in_part(wanted) == released
  }

  expect checked.pages() == (16, 0)
}

test "compacting in part stops as soon as it has enough" {
  (wanted, released) = each((3, 3), (4, 11), (11, 11), (12, 16), (Int.max_value(), 16))
  var checked = sparse_store()
  expect checked.compact_in_part(wanted) == released
  expect checked.pages() == (32 - released, 16 - released)
}

test "of two sizes that would move as many blobs for each page, the smaller goes first" {
  var checked = Checked.new()
  for (size, left) in each([(1100, 3), (2048, 1)], [(2048, 1), (1100, 3)]) {
    checked.add_groups(size, [left, left])
  }

  expect checked.compact_in_part(1) == 3
  expect checked.compact_in_part(1) == 1
}

test "a sparse group is passed over if its size can't spare it" {
  var checked = Checked.new()
  checked.add_groups(2100, [15, 1])
  checked.add_groups(2900, [4, 3])
  expect checked.compact_in_part(1) == 5
  expect checked.compact_in_part(1) == 0
}
