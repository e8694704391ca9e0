// README.md's loop, which removes the oldest blobs to make room.
import /bench/eviction { put_newest }
import ./checked { Checked, fill_seven_pages }

test "README.md's loop removes nothing for a blob that can never fit" {
  var checked = Checked.new(), handles = fill_seven_pages(edit checked)
  expect put_newest(edit checked.store, edit handles, [u8(1); 2100]) fails :never_fits(8)
  expect handles.size == 100 and checked.pages() == (7, 0)
}

test "README.md's loop removes every blob, if that's what it takes to make room" {
  var checked = Checked.new(), handles = fill_seven_pages(edit checked)
  expect checked.put(2900) fails :full(5)
  put_newest(edit checked.store, edit handles, [u8(1); 2900])
  expect handles.size == 1 and checked.store.blob_count == 1 and checked.store.pages() == 5
  expect checked.store.get(handles[0]) == List.filled(2900, u8(1))
}
