// Compacting in part, and the limit on pages.
import densestore { Handle, LimitTooLow, Store }
import random
import sim
import /bench/eviction { put_newest }
import ./checked { Checked, sparse_store }

test "compacting in part takes the groups with the fewest blobs for each page first" {
  var checked = sparse_store()
  for (wanted, released) in [(0, 0), (1, 3), (1, 8), (100, 5), (1, 0)] {
    expect checked.compact_in_part(wanted) == released
  }

  expect checked.pages() == (16, 0)
}

test "compacting in part stops as soon as it has enough" {
  (wanted, released) = each((3, 3), (4, 11), (11, 11), (12, 16), (Int.max_value(), 16))
  var checked = sparse_store()
  expect checked.compact_in_part(wanted) == released
  expect checked.pages() == (32 - released, 16 - released)
}

test "of two sizes that would move as many blobs for each page, the smaller goes first" {
  var checked = Checked.new()
  for (size, left) in each([(1100, 3), (2048, 1)], [(2048, 1), (1100, 3)]) {
    checked.add_groups(size, [left, left])
  }

  expect checked.compact_in_part(1) == 3
  expect checked.compact_in_part(1) == 1
}

test "a sparse group is passed over if its size can't spare it" {
  var checked = Checked.new()
  checked.add_groups(2100, [15, 1])
  checked.add_groups(2900, [4, 3])
  expect checked.compact_in_part(1) == 5
  expect checked.compact_in_part(1) == 0
}

test "compacting in part needs no memory" {
  var checked = sparse_store()
  expect sim.bytes_allocated(() => { checked.store.compact_in_part(4) }) == 0
  expect checked.pages() == (21, 5)
}

test "a put is refused at the limit, until a blob is removed or the limit is lifted" {
  var checked = Checked.new()
  expect checked.store.page_limit() is none
  checked.set_limit(8)
  handles = checked.put_many(15, 2100)
  expect checked.pages() == (8, 0)
  expect checked.put(2100) fails :full(8)
  expect checked.put(4096) fails :full(1)
  expect checked.put(4097) fails :too_large(4097)

  checked.remove(handles[0])
  checked.put(2100)
  expect checked.pages() == (8, 0)

  checked.store.lift_page_limit()
  checked.put(2100)
  expect checked.pages() == (16, 0) and checked.store.page_limit() is none
}

test "a put never makes do with a shorter group" {
  var checked = Checked.new()
  checked.set_limit(0)
  expect checked.put(0) fails :never_fits(1)
  checked.set_limit(7)
  expect checked.put(2100) fails :never_fits(8)
  expect checked.pages() == (0, 0)
  checked.put(2900)
  expect checked.pages() == (5, 0)
}

test "a put compacts only when its new group would go over, and only by that much" {
  var checked = sparse_store()
  checked.set_limit(32)
  expect checked.pages() == (32, 16)
  for expected in [(30, 13), (31, 13), (32, 13), (25, 5)] {
    checked.put(4096)
    expect checked.pages() == expected
  }
}

test "a put into a free slot moves nothing, even at the limit" {
  var checked = sparse_store()
  checked.set_limit(32)
  checked.put(2100)
  expect checked.pages() == (32, 16)
}

test "a new limit compacts by the excess, or is refused and changes nothing" {
  var checked = sparse_store()
  expect checked.set_limit(15) fails LimitTooLow { short: 1 }
  expect checked.store.page_limit() is none and checked.pages() == (32, 16)
  checked.set_limit(28)
  expect checked.pages() == (21, 5)
  checked.set_limit(16)
  expect checked.pages() == (16, 0)
  expect checked.set_limit(15) fails LimitTooLow { short: 1 }
  expect checked.store.page_limit() == 16 and checked.pages() == (16, 0)
}

test "asking first says how short a put would be, and a put that's full compacts nothing" {
  var checked = Checked.new()
  checked.add_groups(1100, [1, 1])
  checked.set_limit(10)
  expect checked.store.pages_short(1100) == 0 and checked.store.pages_short(2900) == 0
  expect checked.store.pages_short(2100) == 1
  expect checked.put(2100) fails :full(1)
  expect checked.pages() == (6, 3)
  checked.set_limit(11)
  checked.put(2100)
  expect checked.pages() == (11, 0)
}

test "the limit can be any number" {
  var checked = sparse_store()
  checked.set_limit(Int.max_value())
  checked.put(4096)
  expect checked.store.page_limit() == Int.max_value() and checked.pages() == (33, 16)
}

test "asking, the calls about the limit and a put that fails need no memory" {
  var checked = sparse_store(), refusals = 0
  edit store = checked.store
  allocated = sim.bytes_allocated(() => {
    store.set_page_limit(15) catch _ { refusals += 1 }
    store.set_page_limit(16)
    refusals += store.pages_short(4096)
    _ = store.put([u8(1); 4096]) catch _ { refusals += 1 }
    _ = store.put([u8(1); 4097]) catch _ { refusals += 1 }
    if store.page_limit() == 16 { store.lift_page_limit() }
  })

  expect allocated == 0 and refusals == 4 and store.page_limit() is none
}

// Sets a limit of 7, and takes all of it with 100 blobs of 100 bytes. It returns their handles.
fn fill_seven_pages(edit checked: Checked) -> Deque<Handle> {
  var handles = Deque<Handle>()
  checked.set_limit(7)
  for handle in checked.put_many(100, 100) { handles.push_back(handle) }
  handles
}

test "README.md's loop removes nothing for a blob that can never fit" {
  var checked = Checked.new(), handles = fill_seven_pages(edit checked)
  expect put_newest(edit checked.store, edit handles, [u8(1); 2100]) fails :never_fits(8)
  expect handles.size == 100 and checked.pages() == (7, 0)
}

test "README.md's loop removes every blob, if that's what it takes to make room" {
  var checked = Checked.new(), handles = fill_seven_pages(edit checked)
  expect checked.put(2900) fails :full(5)
  put_newest(edit checked.store, edit handles, [u8(1); 2900])
  expect handles.size == 1 and checked.store.blob_count == 1 and checked.store.pages() == 5
  expect checked.store.get(handles[0]) == List.filled(2900, u8(1))
}

test "a put that never fits needs no memory, and is only full once the limit allows its group" {
  var checked = Checked.new(), refusals = 0
  _ = fill_seven_pages(edit checked)
  allocated = sim.bytes_allocated(() => {
    _ = checked.store.put([u8(1); 2100]) catch :never_fits(8) { refusals += 1 }
  })

  expect allocated == 0 and refusals == 1 and checked.pages() == (7, 0)
  checked.set_limit(8)
  expect checked.put(2100) fails :full(7)
}

test "nothing ever fits in a limit of 0" {
  var checked = Checked.new()
  checked.set_limit(0)
  for size in [0, 4096] { expect checked.put(size) fails :never_fits(1) }
  expect checked.put(4097) fails :too_large(4097)
  checked.set_limit(1)
  checked.put(0)
  expect checked.put(4096) fails :full(1)
}

test "whether a blob can ever fit depends on the store's longest group" {
  var checked = Checked.new(Store.new(4))
  checked.set_limit(3)
  expect checked.put(2100) fails :never_fits(4)
  checked.set_limit(4)
  checked.put_many(7, 2100)
  expect checked.put(2100) fails :full(4)
}

test "a put that never fits compacts nothing, and succeeds once the limit is lifted" {
  var checked = Checked.new()
  checked.add_groups(1100, [1, 1])
  checked.set_limit(7)
  expect checked.store.pages_short(1100) == 0 and checked.store.pages_short(2900) == 1
  expect checked.put(2100) fails :never_fits(8)
  expect checked.put(2900) fails :full(1)
  expect checked.pages() == (6, 3)
  checked.store.lift_page_limit()
  checked.put(2100)
  expect checked.pages() == (14, 3)
}

test "asking first about a page that grew when it was compressed fails as too large" {
  var rng = random.new(1)
  grown = rng.bytes(4097)
  expect Store.new().pages_short(grown.size) fails :too_large(4097)
}

test "asking first takes any size, and fails just where a put would" {
  var store = Store.new()
  expect store.pages_short(2100) == 0 and store.pages_short(4096) == 0
  for size in [4097, 1_000_000, Int.max_value()] {
    expect store.pages_short(size) fails :too_large(reported) and reported == size
  }

  store.set_page_limit(7)
  expect store.pages_short(2900) == 0
  expect store.pages_short(2100) fails :never_fits(8)
  expect store.pages_short(4097) fails :too_large(4097)
}

test "asking first needs no memory, even when it fails" {
  (has_limit, expected) = each((false, 2), (true, 3))
  var store = Store.new(), refusals = 0
  if has_limit { store.set_page_limit(7) }
  allocated = sim.bytes_allocated(() => {
    for size in [2100, 2900, 4096, 4097, 1_000_000] {
      _ = store.pages_short(size) catch _ { refusals += 1 }
    }
  })

  expect allocated == 0 and refusals == expected
}
