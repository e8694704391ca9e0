// Runs a store beside a plain Map of blobs, and checks its pages against what the blobs need.
import densestore { Handle, LimitTooLow, PutError, Store, group_number }
import random

// A group's length in pages and its number of slots.
type Shape = (Int, Int)

// This follows the spec's words, and shares nothing with the store.
fn shape_for(size: Int, max_group_pages: Int) -> Shape {
  slot_size = max(16, (size + 15) / 16 * 16)
  lengths = List.filled_by(max_group_pages, i => i + 1)
  best = lengths.min_by(pages => (F64(pages * 4096 % slot_size) / F64(pages), pages))
    else panic("some length is permitted")

  (best, best * 4096 / slot_size)
}

// How many blobs each group has, fullest first.
type Groups = Map<Shape, List<Int>>

// Follows the rules for compacting in part, one blob at a time, and returns the pages released.
fn release_groups(edit groups: Groups, wanted: Int) -> Int {
  var released = 0
  while released < wanted {
    can_spare =
      groups.entry_list().filter(entry => entry.value.sum() <= (entry.value.size - 1) * entry.key.1)

    // Every group length divides 840, so these fractions are exact.
    (pages, slots) = can_spare.min_by(entry => {
      (length, count) = entry.key
      ((entry.value.min() else 0) * 840 / length, length * 4096 / count)
    })?.key else break

    edit counts = groups.get_or_insert((pages, slots), [])
    for _ in 0..(counts.pop() else 0) {
      counts[counts.find_where(count => count < slots) else panic("the others have room")] += 1
    }

    released += pages
  }

  released
}

data Tally { blobs: Int = 0, groups: Int = 0 }

unique type Pair {
  store: Store,
  max_group_pages: Int,
  blobs: Map<Handle, List<u8>> = Map(),
  handles: List<Handle> = [],  // All that have been returned, whether or not they're still in use.
  tallies: Map<Shape, Tally> = Map(),
  limit: Int? = none,
}

fn Pair.new(max_group_pages: Int) -> Pair {
  Pair { store: Store.new(max_group_pages), max_group_pages }
}

fn Pair.put(edit self, blob: [u8]) {
  if @refusal(blob.size) is some(refusal) {
    @check_refused(blob, refusal)
  } else {
    @check_stored(blob)
  }

  @check_pages()
}

// Predicts why a put of this size fails, or returns none if it succeeds.
fn Pair.refusal(self, size: Size) -> PutError? {
  if size > 4096 { return :too_large(size) }
  limit = try @limit
  (pages, slots) = shape_for(size, @max_group_pages)
  if pages > limit { return :never_fits(pages) }
  short = @fewest_pages() + pages - limit
  if @needs_group((pages, slots)) and short > 0 { :full(short) } else { none }
}

// A group is added only when the others are full.
fn Pair.needs_group(self, shape: Shape) -> Bool {
  tally = @tallies.get(shape) else Tally {}
  tally.blobs == tally.groups * shape.1
}

fn Pair.check_refused(edit self, blob: [u8], refusal: PutError) {
  if refusal is :full(short) {
    expect @store.pages_short(blob.size) == short
  } else {
    expect @store.pages_short(blob.size) fails warning and warning == refusal
  }

  expect @store.put(blob) fails reported and reported == refusal
}

// If the blob's new group goes over the limit, the store has to compact in part by the excess.
fn Pair.check_stored(edit self, blob: [u8]) {
  shape = shape_for(blob.size, @max_group_pages)
  excess = if @needs_group(shape) and @limit is some(limit) {
    @pages() + shape.0 - limit
  } else {
    0
  }

  var groups = if excess > 0 { @groups() } else { Groups() }

  expect @store.pages_short(blob.size) == 0
  @record(@store.put(blob), blob, shape)
  if excess > 0 {
    _ = release_groups(edit groups, excess)
    groups.get_or_insert(shape, []).push(1)
    @check_groups(groups)
  }
}

// Adds a new blob to the model, with a new group if it needs one.
fn Pair.record(edit self, handle: Handle, blob: [u8], shape: Shape) {
  expect not @handles.has(handle)
  @handles.push(handle)
  @blobs[handle] = blob.list()

  needs_group = @needs_group(shape)
  edit tally = @tallies.get_or_insert(shape, Tally {})
  if needs_group { tally.groups += 1 }
  tally.blobs += 1
}

fn Pair.set_limit(edit self, limit: Int) {
  var groups = @groups()
  short = @fewest_pages() - limit
  if short > 0 {
    expect @store.set_page_limit(limit) fails LimitTooLow { short: reported } and reported == short
  } else {
    @store.set_page_limit(limit)
    _ = release_groups(edit groups, @pages() - limit)
    @limit = limit
  }

  @check_groups(groups)
}

fn Pair.lift_limit(edit self) {
  @store.lift_page_limit()
  @limit = none
  @check_pages()
}

fn Pair.remove(edit self, pick: Int) {
  if @handles.is_empty() { return }
  handle = @handles[pick % @handles.size]
  pages_before = @store.pages()
  expect @store.get(handle) == @blobs.get(handle)
  expect @store.remove(handle) == @blobs.has(handle)
  if @blobs.swap_remove(handle) is some(blob) {
    // The model doesn't know which group the blob was in, so it accepts one group's release, as
    // long as the rest hold all the blobs and none has to be empty.
    (pages, slots) = shape_for(blob.size, @max_group_pages)
    edit tally = @tallies.get_or_insert((pages, slots), Tally {})
    tally.blobs -= 1
    if @store.pages() < pages_before { tally.groups -= 1 }
    expect tally.groups <= tally.blobs <= tally.groups * slots
  }

  @check_pages()
}

fn Pair.compact(edit self) {
  pages_before = @store.pages()
  promised = @store.reclaimable_pages()
  released = @store.compact()
  expect released == pages_before - @store.pages() and released == promised
  for (_, slots), edit tally in @tallies { tally.groups = (tally.blobs + slots - 1) / slots }
  @check_pages()
  @check_blobs()
}

fn Pair.compact_in_part(edit self, wanted: Int) {
  var groups = @groups()
  expect @store.compact_in_part(wanted) == release_groups(edit groups, wanted)
  @check_groups(groups)
}

// The old handles are kept, so that later steps go on trying them.
fn Pair.clear(edit self) {
  expect @store.clear() == @pages() and @store.reclaimable_pages() == 0
  @blobs = Map()
  @tallies = Map()
  @check_pages()
  @check_blobs()
}

// The rules don't say which of two equally full groups a blob goes into, so this asks the store.
fn Pair.groups(self) -> Groups {
  var counts = Map<(Shape, Int?), Int>(), groups = Groups()
  for handle, blob in @blobs {
    counts.increment((shape_for(blob.size, @max_group_pages), group_number(@store, handle)))
  }

  for (shape, _), count in counts { groups.get_or_insert(shape, []).push(count) }
  for _, edit fullness in groups { fullness.sort_by(count => -count) }
  groups
}

// Checks that the store's groups are just as full as these, and brings the tallies up to date.
fn Pair.check_groups(edit self, expected: Groups) {
  expect @groups() == expected
  for shape, edit tally in @tallies { tally.groups = expected.get(shape)?.size else 0 }
  @check_pages()
}

fn Pair.pages(self) -> Int {
  @tallies.map(((pages, _), tally) => pages * tally.groups).sum()
}

// The pages that a whole compaction would leave.
fn Pair.fewest_pages(self) -> Int {
  @tallies.map(((pages, slots), tally) => pages * ((tally.blobs + slots - 1) / slots)).sum()
}

fn Pair.check_pages(self) {
  expect @store.pages() == @pages() and @store.page_limit() == @limit
  if @limit is some(limit) { expect @store.pages() <= limit }
}

fn Pair.check_blobs(self) {
  for handle in @handles {
    expect @store.get(handle) == @blobs.get(handle)
    expect @store.size_of(handle) == @blobs.get(handle)?.size
  }

  expect @store.blob_count == @blobs.size
  expect @store.stored_bytes == @blobs.map((_, blob) => blob.size).sum()
}

// With so few sizes, steps often meet in the same groups.
const sizes = [0, 700, 2100, 3000, 3072, 4096, 4097]

type Step =
  | put(u8, u8)
  | remove(u8)
  | thin_out(u8)
  | compact
  | compact_in_part(u8)
  | set_limit(u8)
  | lift_limit
  | clear

type Steps = List<Step> where it.size <= 30

test "a store agrees with a Map, whatever is done to it" (steps: Steps, length: u8) {
  var pair = Pair.new(8 - Int(length % 8)), rng = random.new(1)
  for step in steps {
    match step {
      :put(size, count) => for _ in 0..=count % 20 { pair.put(rng.bytes(sizes[size % 7])) }
      :remove(pick) => pair.remove(pick)
      :thin_out(gap) => for i in 0..pair.handles.size by Int(gap % 4) + 2 { pair.remove(i) }
      :compact => pair.compact()
      :compact_in_part(wanted) => pair.compact_in_part(wanted % 12)
      :set_limit(gap) => pair.set_limit(max(pair.fewest_pages() + Int(gap % 16) - 3, 0))
      :lift_limit => pair.lift_limit()
      :clear => pair.clear()
    }
  }

  pair.check_blobs()
  pair.compact()
}

// Generated steps are too few to fill many groups of small slots.
test "a store agrees with a Map through long waves of growth and shrinking" {
  var pair = Pair.new(each(1, 3, 8)), rng = random.new(1)
  for largest in [60, 4096, 500, 4096] {
    for _ in 0..1000 { pair.put(rng.bytes(rng.between(0, largest))) }
    for _ in 0..pair.handles.size { pair.remove(rng.below(pair.handles.size)) }
    expect pair.store.reclaimable_pages() > 0
    pair.compact()
  }

  for i in 0..pair.handles.size { pair.remove(i) }
  expect pair.store.pages() == 0
}

test "compacting in part agrees with the model, among many sizes" {
  var pair = Pair.new(each(1, 3, 8)), rng = random.new(1)
  for _ in 0..900 { pair.put(rng.bytes(rng.between(1, 20) * 150)) }
  for _ in 0..1200 { pair.remove(rng.below(pair.handles.size)) }
  expect pair.store.reclaimable_pages() > 50
  while pair.store.reclaimable_pages() > 0 { pair.compact_in_part(rng.between(0, 9)) }
  pair.check_blobs()
}

// Each wave's sizes can only get pages from the groups that the earlier waves have left sparse.
test "a store agrees with the model while it lives at its limit" {
  var pair = Pair.new(each(1, 3, 8)), rng = random.new(1)
  for wave in 0..8 {
    pair.set_limit(rng.between(50, 90))
    for _ in 0..200 {
      pair.put(rng.bytes(rng.between(1, 4) * 400 + wave % 3 * 700))
    }

    for _ in 0..pair.handles.size { pair.remove(rng.below(pair.handles.size)) }
    pair.check_blobs()
  }
}

// Each wave leaves sparse groups, vacant ids and vacant handles behind for the emptying to forget.
test "a store agrees with the model when it's emptied between waves" {
  var pair = Pair.new(each(1, 3, 8)), rng = random.new(1)
  if each(false, true) { pair.set_limit(60) }
  for _ in 0..4 {
    first = pair.handles.size
    for _ in 0..300 { pair.put(rng.bytes(rng.between(1, 8) * 400)) }
    for _ in first..pair.handles.size { pair.remove(rng.between(first, pair.handles.size - 1)) }
    pair.compact_in_part(1)
    pair.check_blobs()
    expect pair.store.reclaimable_pages() > 0
    pair.clear()
  }
}
