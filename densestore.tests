// Lets the model in tests/ see which blobs share a group, which no caller can.
pub fn group_number(store: Store, handle: Handle) -> Int? {
  Int((try store.handles.get(handle)).place().group)
}

// A real store has 2^32 - 1 handles, which no test could use up.
test "a store that's out of handles refuses a blob, and changes nothing" {
  var store = Store { pool: Pool.new(8), handles: HandleTable.new(2) }
  gull = store.put("gull")
  tern = store.put("tern")
  expect store.put([u8(1); 2100]) fails :out_of_handles
  expect store.put([u8(1); 4097]) fails :too_large(4097)
  expect store.pages() == 1 and store.blob_count == 2 and store.stored_bytes == 8
  expect store.get(gull) == "gull".bytes and store.get(tern) == "tern".bytes

  // Removing a blob makes room for exactly one more.
  expect store.remove(gull)
  skua = store.put("skua")
  expect store.get(skua) == "skua".bytes and store.get(gull) is none
  expect store.put("") fails :out_of_handles
}

test "running out of handles comes before being full, and compacts nothing" {
  var store = Store { pool: Pool.new(8), handles: HandleTable.new(4) }
  halves = List.filled_by(4, _ => store.put([u8(1); 2048]))
  expect store.remove(halves[0]) and store.remove(halves[2])
  for _ in 0..2 { _ = store.put("tern") }
  store.set_page_limit(3)

  // Compacting would make room for the first of these, and not the second. The third never fits.
  expect store.pages_short(4096) == 0 and store.pages_short(1100) == 2
  expect store.pages_short(2100) fails :never_fits(8)
  for size in [4096, 1100, 2100] {
    expect store.put(List.filled(size, u8(1))) fails :out_of_handles
  }

  expect store.put([u8(1); 4097]) fails :too_large(4097)
  expect store.pages() == 3 and store.reclaimable_pages() == 1
}

test "running out of handles comes before never fitting, except when asking first" {
  var store = Store { pool: Pool.new(8), handles: HandleTable.new(1) }
  store.set_page_limit(7)
  tern = store.put("tern")
  expect store.put([u8(1); 2100]) fails :out_of_handles
  expect store.pages_short(2100) fails :never_fits(8)
  expect store.remove(tern)
  expect store.put([u8(1); 2100]) fails :never_fits(8)
}

test "emptying a store that's out of handles gives it as many as a new one has" {
  var store = Store { pool: Pool.new(8), handles: HandleTable.new(2) }
  for _ in 0..3 {
    for _ in 0..2 { _ = store.put("tern") }
    expect store.put("gull") fails :out_of_handles
    expect store.clear() == 1
  }
}
