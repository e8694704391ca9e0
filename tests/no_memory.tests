// The calls that a kernel makes when it's short of memory, which can't ask it for more. Emptying is
// one too, and Checked.clear checks it each time.
import densestore { LimitTooLow, Store }
import sim
import ./checked { Checked, fill_seven_pages, sparse_store, without_memory }

test "removing blobs needs no memory" {
  var checked = Checked.new()
  for handle in checked.put_many(600, 2100) {
    expect without_memory(() => checked.store.remove(handle))
  }

  expect checked.store.pages() == 0
}

test "compaction needs no memory" {
  var checked = Checked.new()
  checked.put_and_thin(600, 2100, i => i % 4 == 0)
  expect checked.pages() == (320, 240)
  expect without_memory(() => checked.store.compact()) == 240
  expect checked.pages() == (80, 0)
}

test "compacting in part needs no memory" {
  var checked = sparse_store()
  expect sim.bytes_allocated(() => { checked.store.compact_in_part(4) }) == 0
  expect checked.pages() == (21, 5)
}

test "asking, the calls about the limit and a put that fails need no memory" {
  var checked = sparse_store(), refusals = 0
  edit store = checked.store
  allocated = sim.bytes_allocated(() => {
    store.set_page_limit(15) catch _ { refusals += 1 }
    store.set_page_limit(16)
    refusals += store.pages_short(4096)
    _ = store.put([u8(1); 4096]) catch _ { refusals += 1 }
    _ = store.put([u8(1); 4097]) catch _ { refusals += 1 }
    if store.page_limit() == 16 { store.lift_page_limit() }
  })

  expect allocated == 0 and refusals == 4 and store.page_limit() is none
}

test "a put that never fits needs no memory, and is only full once the limit allows its group" {
  var checked = Checked.new(), refusals = 0
  _ = fill_seven_pages(edit checked)
  allocated = sim.bytes_allocated(() => {
    _ = checked.store.put([u8(1); 2100]) catch :never_fits(8) { refusals += 1 }
  })

  expect allocated == 0 and refusals == 1 and checked.pages() == (7, 0)
  checked.set_limit(8)
  expect checked.put(2100) fails :full(7)
}

test "asking first needs no memory, even when it fails" {
  (has_limit, expected) = each((false, 2), (true, 3))
  var store = Store.new(), refusals = 0
  if has_limit { store.set_page_limit(7) }
  allocated = sim.bytes_allocated(() => {
    for size in [2100, 2900, 4096, 4097, 1_000_000] {
      _ = store.pages_short(size) catch _ { refusals += 1 }
    }
  })

  expect allocated == 0 and refusals == expected
}
