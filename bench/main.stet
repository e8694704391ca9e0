// Times a store at a phone's scale, beside a plain list that allocates each blob by itself, and
// checks every blob that's left at the end. Its argument is the number of blobs.
import densestore { Store, page_size }
import random

// A blob is a stretch of one block of noise, so that it needn't be kept in order to be checked.
data Sample { start: Size, size: Size }

const noise_size = 1 << 16

fn Sample.bytes(self, noise: [u8]) -> [u8] { noise[@start..@start + @size] }

// The sizes are spread around 1,500 bytes, and one page in 32 doesn't compress.
fn random_sample(edit rng: random.Rng) -> Sample {
  size = if rng.below(32) == 0 { page_size } else { rng.between(30, 1400) + rng.below(1400) }
  Sample { start: rng.below(noise_size - page_size), size }
}

fn timed<E>(name: Str, count: Size, unit: Str = "blob", work: fn() fails E) fails E {
  start = Clock.monotonic()
  work()
  elapsed = Clock.monotonic() - start
  Console.print("  {name}: {elapsed.ms()} ms, {elapsed.micros() * 1000 / count} ns a {unit}")
}

fn print_density(store: Store) {
  percent = 100.0 * F64(store.stored_bytes) / F64(store.pages() * page_size)
  Console.print("  {store.pages().with_commas()} pages, {percent.to_fixed(1)}% full")
}

data Damaged { blob: Int }

fn time_store(noise: [u8], samples: [Sample], shuffled: [Int]) {
  Console.print("Store")
  var store = Store.new(), handles = List<densestore.Handle>(), buffer = [u8(0); page_size]
  timed("put", samples.size, () => {
    for sample in samples { handles.push(store.put(sample.bytes(noise))) }
  })

  print_density(store)
  timed("read at random", samples.size, () => {
    for i in shuffled {
      size = store.read_into(handles[i], edit buffer) else fail Damaged { blob: i }
      if buffer[..size] != samples[i].bytes(noise) { fail Damaged { blob: i } }
    }
  })

  timed("replace at random", samples.size, () => {
    for i in shuffled {
      _ = store.remove(handles[i])
      handles[i] = store.put(samples[i].bytes(noise))
    }
  })

  half = samples.size / 2
  timed("remove half", half, () => {
    for i in shuffled[..half] { _ = store.remove(handles[i]) }
  })

  print_density(store)
  timed("compact", store.blob_count, () => { store.compact() })
  print_density(store)
  for i in shuffled[half..] {
    if store.get(handles[i]) != samples[i].bytes(noise).list() { fail Damaged { blob: i } }
  }
}

data Miscounted { pages: Int }

// Starts from the same half-empty store, and gets its spare pages back a few at a time.
fn time_limited_store(noise: [u8], samples: [Sample], shuffled: [Int]) {
  Console.print("Store at its limit")
  var store = Store.new()
  handles = samples.map(sample => store.put(sample.bytes(noise)))
  half = samples.size / 2
  for i in shuffled[..half] { _ = store.remove(handles[i]) }

  calls = max(store.reclaimable_pages() / 100, 1)
  timed("compact by ten pages", calls, unit: "call", () => {
    for _ in 0..calls { store.compact_in_part(10) }
  })

  // Each of these blobs needs a page to itself, so just as many fit as there are pages to spare.
  limit = store.pages()
  spare = store.reclaimable_pages()
  store.set_page_limit(limit)
  timed("put, compacting to make room", max(spare, 1), () => {
    for _ in 0..spare {
      _ = store.put(noise[..page_size])
      if store.pages() > limit { fail Miscounted { pages: store.pages() } }
    }
  })

  var refused = 0
  timed("put that's refused", samples.size, () => {
    for _ in samples {
      _ = store.put(noise[..page_size]) catch :full(1) { refused += 1 }
    }
  })

  if refused != samples.size or store.pages() != limit { fail Miscounted { pages: store.pages() } }
  for i in shuffled[half..] {
    if store.get(handles[i]) != samples[i].bytes(noise).list() { fail Damaged { blob: i } }
  }
}

data Revived { blob: Int }

// Empties a full store, and then checks that it fills just as it did when it was new.
fn time_emptied_store(noise: [u8], samples: [Sample]) {
  Console.print("Store that's emptied")
  var store = Store.new(), released = 0
  earlier = samples.map(sample => store.put(sample.bytes(noise)))
  pages = store.pages()
  timed("clear", samples.size, () => { released = store.clear() })
  if released != pages or store.pages() != 0 { fail Miscounted { pages: store.pages() } }

  handles = samples.map(sample => store.put(sample.bytes(noise)))
  if store.pages() != pages { fail Miscounted { pages: store.pages() } }
  for i, sample in samples {
    if store.remove(earlier[i]) { fail Revived { blob: i } }
    if store.get(handles[i]) != sample.bytes(noise).list() { fail Damaged { blob: i } }
  }
}

fn time_plain_list(noise: [u8], samples: [Sample], shuffled: [Int]) {
  Console.print("Plain list")
  var blobs = List<List<u8>>(), buffer = [u8(0); page_size]
  timed("put", samples.size, () => {
    for sample in samples { blobs.push(sample.bytes(noise).list()) }
  })

  timed("read at random", samples.size, () => {
    for i in shuffled {
      size = blobs[i].size
      buffer[..size].copy_from(blobs[i])
      if buffer[..size] != samples[i].bytes(noise) { fail Damaged { blob: i } }
    }
  })

  timed("replace at random", samples.size, () => {
    for i in shuffled { blobs[i] = samples[i].bytes(noise).list() }
  })
}

fn main() -> u8 {
  count = Env.args().first()?.to_int() else 0
  if count < 2 {
    Log.line("usage: bench BLOBS, with at least 2 of them")
    return 2
  }

  var rng = random.new(1), shuffled = List.filled_by(count, i => i)
  rng.shuffle(edit shuffled)
  noise = rng.bytes(noise_size)
  samples = List.filled_by(count, _ => random_sample(edit rng))
  time_store(noise, samples, shuffled)
  time_plain_list(noise, samples, shuffled)
  time_limited_store(noise, samples, shuffled)
  time_emptied_store(noise, samples)
  0
}
