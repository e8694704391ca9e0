// A put whose group has more pages than the limit.
import densestore { Store }
import ./checked { Checked, fill_seven_pages }

test "a put never makes do with a shorter group" {
  var checked = Checked.new()
  checked.set_limit(7)
  expect checked.put(2100) fails :never_fits(8)
  expect checked.pages() == (0, 0)
  checked.put(2900)
  expect checked.pages() == (5, 0)
}

test "nothing ever fits in a limit of 0" {
  var checked = Checked.new()
  checked.set_limit(0)
  for size in [0, 4096] { expect checked.put(size) fails :never_fits(1) }
  expect checked.put(4097) fails :too_large(4097)
  expect checked.pages() == (0, 0)
  checked.set_limit(1)
  checked.put(0)
  expect checked.put(4096) fails :full(1)
}

test "a put that never fits is only full once the limit allows its group" {
  var checked = Checked.new()
  _ = fill_seven_pages(edit checked)
  expect checked.put(2100) fails :never_fits(8)
  checked.set_limit(8)
  expect checked.put(2100) fails :full(7)
}

test "whether a blob can ever fit depends on the store's longest group" {
  var checked = Checked.new(Store.new(4))
  checked.set_limit(3)
  expect checked.put(2100) fails :never_fits(4)
  checked.set_limit(4)
  checked.put_many(7, 2100)
  expect checked.put(2100) fails :full(4)
}

test "a put that never fits compacts nothing, and succeeds once the limit is lifted" {
  var checked = Checked.new()
  checked.add_groups(1100, [1, 1])
  checked.set_limit(7)
  expect checked.store.pages_short(1100) == 0 and checked.store.pages_short(2900) == 1
  expect checked.put(2100) fails :never_fits(8)
  expect checked.put(2900) fails :full(1)
  expect checked.pages() == (6, 3)
  checked.store.lift_page_limit()
  checked.put(2100)
  expect checked.pages() == (14, 3)
}
