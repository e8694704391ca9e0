// How the benchmarks and the tests live at a limit.
import densestore { Handle, PutError, Store }
import random

// The ordinary sizes that README.md's advice on limits is measured with.
pub fn ordinary_size(edit rng: random.Rng) -> Int { rng.between(30, 2800) }

// This is README.md's loop, which removes the oldest blobs for as long as the store is full.
pub fn put_newest(edit store: Store, edit handles: Deque<Handle>, blob: [u8]) {
  loop {
    handle = store.put(blob) catch :full(short) {
      oldest = handles.pop_front() else fail PutError.full(short)
      _ = store.remove(oldest)
      continue
    }

    handles.push_back(handle)
    return
  }
}
