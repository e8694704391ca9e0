// Asking first how short a put would be.
import densestore { Store }
import ./checked { Checked }

test "asking first says how short a put would be, and a put that's full compacts nothing" {
  var checked = Checked.new()
  checked.add_groups(1100, [1, 1])
  checked.set_limit(10)
  expect checked.store.pages_short(1100) == 0 and checked.store.pages_short(2900) == 0
  expect checked.store.pages_short(2100) == 1
  expect checked.put(2100) fails :full(1)
  expect checked.pages() == (6, 3)
  checked.set_limit(11)
  checked.put(2100)
  expect checked.pages() == (11, 0)
}

test "asking first counts on a compaction, but leaves it to the put" {
  var checked = Checked.new()
  checked.add_groups(1100, [1, 1])
  checked.set_limit(8)
  expect checked.store.pages_short(2900) == 0 and checked.pages() == (6, 3)
  checked.put(2900)
  expect checked.pages() == (8, 0)

  for _ in 0..2 { checked.store.lift_page_limit() }
  expect checked.store.page_limit() is none and checked.pages() == (8, 0)
}

// A page can grow when it's compressed, so a caller may well ask about more than 4,096 bytes.
test "asking first takes any size, and fails just where a put would" {
  var store = Store.new()
  expect store.pages_short(2100) == 0 and store.pages_short(4096) == 0
  for size in [4097, 1_000_000, Int.max_value()] {
    expect store.pages_short(size) fails :too_large(reported) and reported == size
  }

  store.set_page_limit(7)
  expect store.pages_short(2900) == 0
  expect store.pages_short(2100) fails :never_fits(8)
  expect store.pages_short(4097) fails :too_large(4097)
}
