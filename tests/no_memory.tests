// The calls that a kernel makes when it's short of memory, which can't ask it for more. Emptying is
// one too, and Checked.clear checks it each time.
import densestore { LimitTooLow, Store }
import ./checked { Checked, fill_seven_pages, sparse_store, without_memory }

// `fails` would take memory of its own, so this returns the call's failure for the test to look at.
fn failure_without_memory<T, E: Plain>(call: fn() -> T fails E) -> E? {
  without_memory(() => {
    _ = call() catch failure { return some(failure) }
    none
  })
}

test "removing blobs needs no memory" {
  var checked = Checked.new()
  for handle in checked.put_many(600, 2100) {
    expect without_memory(() => checked.store.remove(handle))
  }

  expect checked.store.pages() == 0
}

test "compaction needs no memory" {
  var checked = Checked.new()
  checked.put_and_thin(600, 2100, i => i % 4 == 0)
  expect checked.pages() == (320, 240)
  expect without_memory(() => checked.store.compact()) == 240
  expect checked.pages() == (80, 0)
}

test "compacting in part needs no memory" {
  var checked = sparse_store()
  expect without_memory(() => checked.store.compact_in_part(4)) == 11
  expect checked.pages() == (21, 5)
}

test "setting, reading and lifting the limit need no memory" {
  var checked = sparse_store()
  edit store = checked.store
  expect failure_without_memory(() => store.set_page_limit(15)) is some(LimitTooLow { short: 1 })
  without_memory(() => store.set_page_limit(16))
  expect without_memory(() => store.page_limit()) == 16
  without_memory(() => store.lift_page_limit())
  expect store.page_limit() is none
}

test "a put that fails needs no memory" {
  var checked = sparse_store()
  checked.set_limit(16)
  expect failure_without_memory(() => checked.store.put([u8(1); 4096])) is some(:full(1))
  expect failure_without_memory(() => checked.store.put([u8(1); 4097])) is some(:too_large(4097))
}

test "a put that never fits needs no memory" {
  var checked = Checked.new()
  _ = fill_seven_pages(edit checked)
  expect failure_without_memory(() => checked.store.put([u8(1); 2100])) is some(:never_fits(8))
  expect checked.pages() == (7, 0)
}

test "asking first needs no memory, even when it fails" {
  var store = Store.new()
  has_limit = each(false, true)
  if has_limit { store.set_page_limit(7) }
  for size in [2900, 4096] { expect without_memory(() => store.pages_short(size)) == 0 }
  for size in [4097, 1_000_000] {
    expect failure_without_memory(() => store.pages_short(size)) is some(:too_large(_))
  }

  if has_limit {
    expect failure_without_memory(() => store.pages_short(2100)) is some(:never_fits(8))
  } else {
    expect without_memory(() => store.pages_short(2100)) == 0
  }
}

test "asking a full store needs no memory" {
  var checked = sparse_store()
  checked.set_limit(16)
  expect without_memory(() => checked.store.pages_short(4096)) == 1
}
