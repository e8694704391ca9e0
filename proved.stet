// Rules about whole histories of calls, as a caller sees them. This file is only here for its
// proofs, and the package's users can't import it.

import ./densestore { Handle, PageCount, Store }

pub type Call =
  | put(List<u8>)
  | remove(Handle)
  | compact
  | compact_in_part(PageCount)
  | set_page_limit(PageCount)
  | lift_page_limit
  | clear

// A blob comes back byte for byte, after any calls that don't remove it.
pub fn read_back_later(edit store: Store, blob: [u8], calls: [Call]) -> List<u8>? {
  claim if succeeds { result == some(blob) }

  handle = store.put(blob)
  for call in calls {
    // No call changes the blob, apart from those that are skipped because they'd remove it.
    invariant store.blob(handle) == some(blob)

    if call == :remove(handle) or call is :clear { continue }
    _ = make(edit store, call)
  }

  store.get(handle)
}

// Once a blob is removed, by itself or by emptying the store, its handle never reads or removes
// anything, and is never given out again.
pub fn is_ever_revived(
  edit store: Store,
  handle: Handle,
  by_emptying: Bool,
  calls: [Call],
) -> Bool {
  claim not result

  if store.size_of(handle) is none { return false }
  if by_emptying { store.clear() } else { _ = store.remove(handle) }
  for call in calls {
    invariant store.has_issued(handle) and store.blob(handle) is none

    if make(edit store, call) == handle { return true }
  }

  store.get(handle) is not none or store.size_of(handle) is not none or store.remove(handle)
}

// Once a limit is set, the store stays within it until it's set again or lifted.
pub fn pages_later(edit store: Store, limit: PageCount, calls: [Call]) -> Size {
  claim if succeeds { result <= limit }

  store.set_page_limit(limit)
  for call in calls {
    invariant store.page_limit() == limit

    if call is :set_page_limit(_) | :lift_page_limit { continue }
    _ = make(edit store, call)
  }

  store.pages()
}

// If a limit is refused, a whole compaction really does leave the store that many pages over it.
pub fn is_limit_wrongly_refused(edit store: Store, limit: PageCount) -> Bool {
  claim not result

  store.set_page_limit(limit) catch refusal {
    store.compact()
    return refusal.short == 0 or store.pages() - limit != refusal.short
  }

  false
}

// If a put is full, then compacting and putting it with no limit really does go that far over.
pub fn is_put_wrongly_refused(edit store: Store, blob: [u8]) -> Bool {
  claim if succeeds { not result }

  _ = store.put(blob) catch :full(short) {
    limit = store.page_limit() else return true
    store.compact()
    store.lift_page_limit()
    _ = store.put(blob)
    return short == 0 or store.pages() - limit != short
  }

  false
}

// If a put is full, removing blobs can make room for it: once the last has gone, it succeeds.
pub fn is_removing_in_vain(edit store: Store, blob: [u8], handles: [Handle]) -> Bool {
  claim if succeeds { not result }

  _ = store.put(blob) catch :full(_) {
    for handle in handles {
      invariant store.has_handles_left() and not store.never_fits(blob.size)

      _ = store.remove(handle)
    }

    if store.blob_count > 0 { return false }
    _ = store.put(blob) catch _ { return true }
  }

  false
}

// Any size from 0 up can be asked about. This takes a plain Int, as a caller would have, since the
// package's `must not panic` doesn't cover passing one to a narrower type.
pub fn ask_first(store: Store, size: Int) -> Size {
  require size >= 0
  claim never panics

  store.pages_short(size)
}

// Asking first agrees with the put, as long as there are handles left.
pub fn is_asking_misleading(edit store: Store, blob: [u8]) -> Bool {
  claim not result

  short = store.pages_short(blob.size) catch warning {
    _ = store.put(blob) catch refusal {
      return refusal is not :out_of_handles and refusal != warning
    }

    return true
  }

  _ = store.put(blob) catch refusal {
    return refusal is not :out_of_handles and (short == 0 or refusal != :full(short))
  }

  short > 0
}

// Returns the new handle, if the call stored a blob.
fn make(edit store: Store, call: Call) -> Handle? {
  claim every handle: Handle {
    if (old store).blob(handle) is not none and call != :remove(handle) and call is not :clear {
      store.blob(handle) == (old store).blob(handle)
    }
  }

  match call {
    :put(blob) => return store.put(blob) catch _ { return none }
    :remove(handle) => _ = store.remove(handle)
    :compact => store.compact()
    :compact_in_part(wanted) => store.compact_in_part(wanted)
    :set_page_limit(limit) => store.set_page_limit(limit) catch _ {}
    :lift_page_limit => store.lift_page_limit()
    :clear => store.clear()
  }

  none
}
