// Putting, reading and removing blobs, and the wording of the failures.
import densestore { BufferTooSmall, Handle, LimitTooLow, PutError, Store, layout_for, page_size }
import random
import ./checked { Checked }

test "blobs of every size come back byte for byte" {
  var store = Store.new(each(1, 4, 8)), rng = random.new(1)
  blobs = List.filled_by(page_size + 1, size => rng.bytes(size))
  handles = blobs.map(blob => store.put(blob))
  for i, handle in handles { expect store.get(handle) == blobs[i] }
  for handle in handles { expect store.remove(handle) }
  expect store.pages() == 0 and store.blob_count == 0 and store.stored_bytes == 0
}

test "fifteen blobs of just over half a page fit in eight pages" {
  var checked = Checked.new()
  checked.put_many(15, 2100)
  expect checked.pages() == (8, 0)
  expect layout_for(2100).pages == 8 and layout_for(2100, 4).pages == 4
}

test "a blob that's larger than a page is refused, and changes nothing" {
  var store = Store.new()
  expect store.put([u8(1); 4097]) fails :too_large(4097)
  expect store.pages() == 0 and store.blob_count == 0 and store.stored_bytes == 0
}

test "a removed blob isn't mistaken for the one that takes its slot" {
  var store = Store.new(), buffer = [u8(0); 8]
  gone = store.put("gull")
  expect store.remove(gone)
  kept = store.put("tern")
  expect store.get(gone) is none and store.size_of(gone) is none and not store.remove(gone)
  expect store.read_into(gone, edit buffer) is none and buffer == [0; 8]
  expect store.get(kept) == "tern".bytes
}

test "read_into writes the blob and nothing else" {
  var store = Store.new(), buffer = copy "......".bytes
  handle = store.put("tern")
  expect store.read_into(handle, edit buffer[..3]) fails BufferTooSmall { needed: 4 }
  expect buffer == "......".bytes
  expect store.read_into(handle, edit buffer) == 4 and buffer == "tern..".bytes
  expect store.read_into(handle, edit buffer[2..]) == 4 and buffer == "tetern".bytes
}

test "an empty blob takes a page, and can be read into an empty buffer" {
  var store = Store.new(), buffer = List<u8>()
  handle = store.put("")
  expect store.blob_count == 1 and store.stored_bytes == 0 and store.pages() == 1
  expect store.read_into(handle, edit buffer) == 0
}

test "a buffer is only too small while the blob is there" {
  var store = Store.new(), buffer = [u8(0); 2099]
  _ = store.put("")
  handle = store.put([u8(1); 2100])
  expect store.read_into(handle, edit buffer) fails BufferTooSmall { needed: 2100 }
  expect buffer == [0; 2099]
  expect store.remove(handle)
  expect store.read_into(handle, edit buffer) is none and buffer == [0; 2099]
}

test "handles can be the keys of a Map" {
  var store = Store.new(), names = Map<Handle, Text>()
  handle = store.put("")
  names[handle] = "empty"
  expect names.get(handle) == "empty" and names.get(store.put("")) is none
}

test "failures say what went wrong" {
  expect "{PutError.too_large(5000)}" == "a blob of 5000 bytes is larger than a page of 4096"
  expect "{PutError.out_of_handles}" == "the store has no handles left"
  expect "{PutError.never_fits(8)}"
    == "the blob never fits, since its group of 8 pages is over the limit"
  expect "{PutError.full(1)}" == "the store is full, and 1 page short"
  expect "{LimitTooLow { short: 8 }}" == "the limit is 8 pages short of what the blobs need"
  expect "{BufferTooSmall { needed: 4 }}" == "the blob needs a buffer of 4 bytes"
}
