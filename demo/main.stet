// A program that uses the package, as a phone's kernel would. Two apps go idle and have their
// memory compressed, and then one of them wakes up.
import densestore { Handle, Store, layout_for, page_size }

// Stands in for a compressor. Each page gets its own bytes, and one of three awkward sizes.
fn compressed(page: Size) -> List<u8> {
  List.filled_by([1100, 2100, 2900][page % 3], i => u8.wrap(page * 31 + i))
}

fn report(event: Str, store: Store) {
  Console.print("{event}: {store.blob_count} blobs in {store.pages()} pages")
}

data Lost { page: Int }

fn swap_in(edit store: Store, page: Size, handle: Handle) {
  var buffer = [u8(0); page_size]
  size = store.read_into(handle, edit buffer) else fail Lost { page }
  if buffer[..size] != compressed(page) { fail Lost { page } }
  _ = store.remove(handle)
}

fn main() {
  for page in 0..3 {
    size = compressed(page).size
    layout = layout_for(size)
    Console.print("{size} bytes: {layout.slots} slots across {layout.pages} pages")
  }

  // The even pages are the camera's, and the odd ones the map's.
  var store = Store.new()
  handles = List.filled_by(3000, page => store.put(compressed(page)))
  report("Both apps are idle", store)

  for page in 0..handles.size by 2 { swap_in(edit store, page, handles[page]) }
  report("The camera woke up", store)

  released = store.compact()
  report("Compaction released {released} pages", store)

  for page in 1..handles.size by 2 { swap_in(edit store, page, handles[page]) }
  report("The map woke up", store)
}
