// Rules about whole histories of calls, as a caller sees them. This file is only here for its
// proofs, and the package's users can't import it.

import ./densestore { Handle, Store }

pub type Call = put(List<u8>) | remove(Handle) | compact

// A blob comes back byte for byte, after any calls that don't remove it.
pub fn read_back_later(edit store: Store, blob: [u8], calls: [Call]) -> List<u8>? {
  claim if succeeds { result == some(blob) }

  handle = store.put(blob)
  for call in calls {
    invariant store.blob(handle) == some(blob)

    if call == :remove(handle) { continue }
    _ = make(edit store, call)
  }

  store.get(handle)
}

// Once a blob is removed, its handle never reads or removes anything, and is never given out again.
pub fn is_ever_revived(edit store: Store, handle: Handle, calls: [Call]) -> Bool {
  claim not result

  if not store.remove(handle) { return false }
  for call in calls {
    invariant store.has_issued(handle) and store.blob(handle) is none

    if make(edit store, call) == handle { return true }
  }

  store.get(handle) is not none or store.size_of(handle) is not none or store.remove(handle)
}

// Returns the new handle, if the call stored a blob.
fn make(edit store: Store, call: Call) -> Handle? {
  claim every handle: Handle {
    if (old store).blob(handle) is not none and call != :remove(handle) {
      store.blob(handle) == (old store).blob(handle)
    }
  }

  match call {
    :put(blob) => return store.put(blob) catch _ { return none }
    :remove(handle) => _ = store.remove(handle)
    :compact => store.compact()
  }

  none
}
