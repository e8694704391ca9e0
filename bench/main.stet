// Times a store at a phone's scale. Its argument is the number of blobs, and it has four parts:
// - A store that's filled, read, thinned and compacted.
// - A plain list that allocates each blob by itself, to compare with.
// - A store at its limit, which compacts in part and then refuses puts.
// - A store that's emptied and filled again.
//
// It fails if any of the stores changes a blob, or holds the wrong number of pages.
import densestore { Handle, Store, page_size }
import random

// A blob is a stretch of one block of noise, so that it needn't be kept in order to be checked.
data Sample { start: Size, size: Size }

const noise_size = 1 << 16

// The sizes are spread around 1,500 bytes, and one page in 32 doesn't compress.
fn random_sample(edit rng: random.Rng) -> Sample {
  size = if rng.below(32) == 0 { page_size } else { rng.between(30, 1400) + rng.below(1400) }
  Sample { start: rng.below(noise_size - page_size), size }
}

// The blobs that every part stores, and a random order of their numbers.
data Workload { noise: List<u8>, samples: List<Sample>, shuffled: List<Int> }

fn Workload.new(count: Size) -> Workload {
  var rng = random.new(1), shuffled = List.filled_by(count, i => i)
  rng.shuffle(edit shuffled)
  noise = rng.bytes(noise_size)
  Workload { noise, samples: List.filled_by(count, _ => random_sample(edit rng)), shuffled }
}

fn Workload.count(self) -> Size { @samples.size }

fn Workload.blob(self, i: Int) -> [u8] {
  sample = @samples[i]
  @noise[sample.start..sample.start + sample.size]
}

fn Workload.removed_half(self) -> [Int] { @shuffled[..@count() / 2] }

fn Workload.kept_half(self) -> [Int] { @shuffled[@count() / 2..] }

// Puts every blob, and returns their handles by number.
fn Workload.fill(self, edit store: Store) -> List<Handle> {
  var handles = List<Handle>()
  for i in 0..@count() { handles.push(store.put(@blob(i))) }
  handles
}

fn Workload.remove_half(self, edit store: Store, handles: [Handle]) {
  for i in @removed_half() { _ = store.remove(handles[i]) }
}

data Damaged { blob: Int }
data Miscounted { pages: Int }
data Revived { blob: Int }

// Checks that the blobs with these numbers come back as they were put.
fn Workload.check(self, store: Store, handles: [Handle], numbers: [Int]) {
  for i in numbers {
    if store.get(handles[i]) != @blob(i).list() { fail Damaged { blob: i } }
  }
}

fn timed<E>(name: Str, count: Size, unit: Str = "blob", work: fn() fails E) fails E {
  start = Clock.monotonic()
  work()
  elapsed = Clock.monotonic() - start
  Console.print("  {name}: {elapsed.ms()} ms, {elapsed.micros() * 1000 / count} ns a {unit}")
}

// test/scale.sh finds these lines by their stages' names.
fn print_density(stage: Str, store: Store) {
  percent = 100.0 * F64(store.stored_bytes) / F64(store.pages() * page_size)
  Console.print("  {stage}: {store.pages().with_commas()} pages, {percent.to_fixed(1)}% full")
}

fn time_store(workload: Workload) {
  Console.print("Store")
  var store = Store.new(), handles = List<Handle>(), buffer = [u8(0); page_size]
  timed("put", workload.count(), () => { handles = workload.fill(edit store) })
  print_density("after filling", store)

  timed("read at random", workload.count(), () => {
    for i in workload.shuffled {
      size = store.read_into(handles[i], edit buffer) else fail Damaged { blob: i }
      if buffer[..size] != workload.blob(i) { fail Damaged { blob: i } }
    }
  })

  timed("replace at random", workload.count(), () => {
    for i in workload.shuffled {
      _ = store.remove(handles[i])
      handles[i] = store.put(workload.blob(i))
    }
  })

  timed("remove half", workload.count() / 2, () => workload.remove_half(edit store, handles))
  print_density("after removing half", store)

  timed("compact", store.blob_count, () => { store.compact() })
  print_density("after compacting", store)
  workload.check(store, handles, workload.kept_half())
}

fn time_plain_list(workload: Workload) {
  Console.print("Plain list")
  var blobs = List<List<u8>>(), buffer = [u8(0); page_size]
  timed("put", workload.count(), () => {
    for i in 0..workload.count() { blobs.push(workload.blob(i).list()) }
  })

  timed("read at random", workload.count(), () => {
    for i in workload.shuffled {
      size = blobs[i].size
      buffer[..size].copy_from(blobs[i])
      if buffer[..size] != workload.blob(i) { fail Damaged { blob: i } }
    }
  })

  timed("replace at random", workload.count(), () => {
    for i in workload.shuffled { blobs[i] = workload.blob(i).list() }
  })
}

// Starts from a half-empty store, and gets its spare pages back a few at a time.
fn time_limited_store(workload: Workload) {
  Console.print("Store at its limit")
  var store = Store.new()
  handles = workload.fill(edit store)
  workload.remove_half(edit store, handles)

  calls = max(store.reclaimable_pages() / 100, 1)
  timed("compact by ten pages", calls, unit: "call", () => {
    for _ in 0..calls { store.compact_in_part(10) }
  })

  // Each of these blobs needs a page to itself, so just as many fit as there are pages to spare.
  whole_page = workload.noise[..page_size]
  limit = store.pages()
  spare = store.reclaimable_pages()
  store.set_page_limit(limit)
  timed("put, compacting to make room", max(spare, 1), () => {
    for _ in 0..spare {
      _ = store.put(whole_page)
      if store.pages() > limit { fail Miscounted { pages: store.pages() } }
    }
  })

  var refused = 0
  timed("put that's refused", workload.count(), () => {
    for _ in 0..workload.count() {
      _ = store.put(whole_page) catch :full(1) { refused += 1 }
    }
  })

  if refused != workload.count() or store.pages() != limit {
    fail Miscounted { pages: store.pages() }
  }

  workload.check(store, handles, workload.kept_half())
}

// Empties a full store, and then checks that it fills just as it did when it was new.
fn time_emptied_store(workload: Workload) {
  Console.print("Store that's emptied")
  var store = Store.new(), released = 0
  earlier = workload.fill(edit store)
  pages = store.pages()
  timed("clear", workload.count(), () => { released = store.clear() })
  if released != pages or store.pages() != 0 { fail Miscounted { pages: store.pages() } }

  handles = workload.fill(edit store)
  if store.pages() != pages { fail Miscounted { pages: store.pages() } }
  for i, handle in earlier {
    if store.remove(handle) { fail Revived { blob: i } }
  }

  workload.check(store, handles, workload.shuffled)
}

fn main() -> u8 {
  count = Env.args().first()?.to_int() else 0
  if count < 2 {
    Log.line("usage: bench BLOBS, with at least 2 of them")
    return 2
  }

  workload = Workload.new(count)
  time_store(workload)
  time_plain_list(workload)
  time_limited_store(workload)
  time_emptied_store(workload)
  0
}
