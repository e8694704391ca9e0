// Setting the limit on pages, and putting blobs at it.
import densestore { LimitTooLow, Store }
import ./checked { Checked, sparse_store }

test "a new limit compacts by the excess, or is refused and changes nothing" {
  var checked = sparse_store()
  expect checked.set_limit(15) fails LimitTooLow { short: 1 }
  expect checked.store.page_limit() is none and checked.pages() == (32, 16)
  checked.set_limit(28)
  expect checked.pages() == (21, 5)
  checked.set_limit(16)
  expect checked.pages() == (16, 0)
  expect checked.set_limit(15) fails LimitTooLow { short: 1 }
  expect checked.store.page_limit() == 16 and checked.pages() == (16, 0)
}

test "a limit that was refused binds nothing, and is accepted once the blobs are gone" {
  var checked = Checked.new()
  first = checked.put(2100)
  expect checked.set_limit(7) fails LimitTooLow { short: 1 }
  expect checked.store.page_limit() is none
  second = checked.put(2100)

  checked.remove(first)
  checked.remove(second)
  checked.set_limit(7)
  expect checked.put(2100) fails :never_fits(8)
}

test "the limit can be any number" {
  var checked = sparse_store()
  checked.set_limit(Int.max_value())
  checked.put(4096)
  expect checked.store.page_limit() == Int.max_value() and checked.pages() == (33, 16)
}

test "a put is refused at the limit, until a blob is removed or the limit is lifted" {
  var checked = Checked.new()
  expect checked.store.page_limit() is none
  checked.set_limit(8)
  handles = checked.put_many(15, 2100)
  expect checked.pages() == (8, 0)
  expect checked.put(2100) fails :full(8)
  expect checked.put(4096) fails :full(1)
  expect checked.put(4097) fails :too_large(4097)

  checked.remove(handles[0])
  checked.put(2100)
  expect checked.pages() == (8, 0)

  checked.store.lift_page_limit()
  checked.put(2100)
  expect checked.pages() == (16, 0) and checked.store.page_limit() is none
}

test "at the limit, a group's free slots go only to the sizes of its layout" {
  var checked = Checked.new()
  checked.set_limit(8)
  for size in [2100, 2049, 2176] { checked.put(size) }
  expect checked.pages() == (8, 0)
  expect checked.put(2048) fails :full(1)
  expect checked.put(2177) fails :full(7)
  expect checked.store.pages_short(2048) == 1 and checked.store.pages_short(2177) == 7
}

test "a store of one page holds one blob of over half a page, or two of half" {
  var checked = Checked.new(Store.new(1))
  checked.set_limit(1)
  handle = checked.put(2049)
  for size in [2049, 0] { expect checked.put(size) fails :full(1) }

  checked.remove(handle)
  checked.put_many(2, 2048)
  expect checked.put(2048) fails :full(1)
}

test "a put compacts only when its new group would go over, and only by that much" {
  var checked = sparse_store()
  checked.set_limit(32)
  expect checked.pages() == (32, 16)
  for expected in [(30, 13), (31, 13), (32, 13), (25, 5)] {
    checked.put(4096)
    expect checked.pages() == expected
  }
}

test "a put into a free slot moves nothing, even at the limit" {
  var checked = sparse_store()
  checked.set_limit(32)
  checked.put(2100)
  expect checked.pages() == (32, 16)
}
