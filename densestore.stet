// A store for compressed pages, which packs them across the boundaries of scattered pages.
//
// It links a few pages into a group, and lays equal slots across them, so a blob may straddle two
// pages. Each size of slot gets the group length that wastes the smallest fraction.

pub module

// The callers are kernels, where a panic stops everything. This doesn't cover running out of
// memory, so each call that has no need to allocate also claims that it never does.
must not panic

import ./compaction
import ./group
import ./handles { HandleTable }
import ./layout
import ./pool { Pool }
import ./ranking { GroupId }
import ./room

// The size of a page, and of the largest blob.
pub const page_size = layout.page_size

pub type Handle = handles.Handle
pub type BlobSize = layout.BlobSize
pub type ByteCount = layout.ByteCount
pub type GroupLength = layout.GroupLength
pub type Layout = layout.Layout
pub type PageCount = layout.PageCount
pub type SlotCount = layout.SlotCount
pub type SlotSize = layout.SlotSize

// These are why a put or a limit is refused.
pub type PutError = room.PutError
pub type LimitTooLow = room.LimitTooLow

// It's unique so that a slip can't copy all of its pages.
pub unique type Store {
  pool: Pool,
  handles: HandleTable,
  pub readonly blob_count: Size = 0,
  pub readonly stored_bytes: Size = 0,  // The sum of the blobs' sizes.
}
  // Each handle has a slot to itself, no slot is taken without a handle, and no group is empty.
  claim @handles.matches(@pool) and @pool.has_no_empty_group()

  // Each blob is in a group of the layout that wastes least for its size.
  claim every owner: u32 {
    if @handles.live(owner) is some(entry) {
      entry.size <= page_size and @handles.content(owner, @pool)?.layout == @layout_of(entry.size)
    }
  }

  claim @blob_count == @handles.live_count() and @blob_count == @pool.blob_count()
  claim @stored_bytes == @handles.live_bytes()

  // No call brings a removed blob's handle back to life, or changes how long a group can be or how
  // many handles there are.
  claim every pub method {
    @max_group_pages() == (old self).max_group_pages()
      and @handles.capacity == old @handles.capacity
      and every handle: Handle {
        if (old self).has_issued(handle) {
          @has_issued(handle) and ((old self).blob(handle) is not none or @blob(handle) is none)
        }
      }
  }

  // Only these two calls change the limit on pages.
  claim every pub method except [set_page_limit, lift_page_limit] {
    @page_limit() == (old self).page_limit()
  }

  // Only emptying uses up an epoch of the handles.
  claim every pub method except [clear] { @handles.epoch == old @handles.epoch }

pub data BufferTooSmall { needed: Size }

BufferTooSmall is Shown {
  fn text(self) -> Text { "the blob needs a buffer of {@needed} bytes" }
}

// Returns the shape of the groups that a store keeps blobs of this size in.
pub fn layout_for(
  size: BlobSize,
  max_group_pages: GroupLength = layout.group_pages_ceiling,
) -> Layout {
  claim result == layout.layout_for(size, max_group_pages)
  claim never allocates

  layout.layout_for(size, max_group_pages)
}

// Makes an empty store with no limit, whose groups have at most `max_group_pages` pages. Longer
// groups pack more tightly, but each size in use needs a whole one, so a store that will have a
// small limit holds more with shorter ones. README.md says which to choose for each limit.
pub fn Store.new(max_group_pages: GroupLength = layout.group_pages_ceiling) -> Store {
  claim result.pages() == 0 and result.blob_count == 0 and result.stored_bytes == 0
  claim result.page_limit() is none and result.handles.epoch == 0
  claim result.max_group_pages() == max_group_pages and result.handles.capacity == (1 << 32) - 1
  claim every handle: Handle {
    result.blob(handle) is none and not result.has_issued(handle)
  }

  Store { pool: Pool.new(max_group_pages), handles: HandleTable.new() }
}

// Returns how many pages the store holds.
pub fn Store.pages(self) -> Size {
  // No page is leaked: an empty store holds none, and there's never more than a group for each
  // blob.
  claim (result == 0) == (@blob_count == 0)
  claim result <= @blob_count * layout.group_pages_ceiling
  claim never allocates

  proof pool.pages_need_blobs(@pool)
  @pool.pages
}

// Returns the most pages that the store may hold, or none if it has no limit.
pub fn Store.page_limit(self) -> PageCount? {
  claim if result is some(limit) { @pages() <= limit }
  claim never allocates

  @pool.limit
}

// Limits the pages that the store may hold. If it holds more now, it compacts in part by the
// excess. If even a whole compaction wouldn't be enough, it fails and changes nothing.
pub fn Store.set_page_limit(edit self, limit: PageCount) fails LimitTooLow {
  spec was = old self

  claim fails == (was.fewest_pages() > limit)
  claim if fails LimitTooLow { short } {
    short == was.fewest_pages() - limit and identical(self, was)
  }

  claim if succeeds { @page_limit() == limit and @pages() <= limit }
  claim every handle: Handle { @blob(handle) == was.blob(handle) }
  claim @fewest_pages() == was.fewest_pages()

  // It only compacts in part, and only by the excess.
  claim if was.pages() <= limit { @pages() == was.pages() and identical(@handles, was.handles) }
  claim if was.pages() > limit { @pages() > limit - layout.group_pages_ceiling }
  claim before Store.compact_in_part(_, wanted) { wanted == was.pages() - limit }
  claim Store.compact_in_part.calls.size <= 1 and Store.compact never called
  claim never uses group.Group.new
  claim never allocates

  excess = room.excess_over(@pool, limit)
  if excess > 0 { @compact_in_part(excess) }
  @pool.set_limit(limit)
}

pub fn Store.lift_page_limit(edit self) {
  claim @page_limit() is none and @pages() == (old self).pages() and @has_no_new_room(old self)
  claim every handle: Handle { @blob(handle) == (old self).blob(handle) }
  claim never allocates

  @pool.set_limit(none)
}

// Returns how many pages short a put of this size would be. That's 0 if there's room, or if
// compacting would make it. It fails with `too_large` or `never_fits` just as a put would, and
// takes no notice of whether there are handles left.
pub fn Store.pages_short(self, size: ByteCount) -> Size fails PutError {
  claim if size > page_size {
    fails :too_large(reported) and reported == size
  } else if @never_fits(size) {
    fails :never_fits(pages) and pages == @layout_of(size).pages
  } else {
    succeeds and result == @short_for(size)
  }

  claim never allocates

  proof pool.reclaimable_is_never_negative(@pool)
  _ = room.excess_for_put(@pool, size, has_handle: true) catch :full(short) { return short }
  0
}

// Stores a copy of a blob, and returns a handle that this store has never returned before. If it
// needs a new group that would go over the limit, it first compacts in part by the excess.
pub fn Store.put(edit self, blob: [u8]) -> Handle fails PutError {
  spec was = old self

  // It fails for the first of these reasons that applies, and for no other.
  claim if blob.size > page_size {
    fails :too_large(size) and size == blob.size
  } else if not was.has_handles_left() {
    fails :out_of_handles
  } else if was.never_fits(blob.size) {
    fails :never_fits(pages) and pages == was.layout_of(blob.size).pages
  } else if was.short_for(blob.size) > 0 {
    fails :full(short) and short == was.short_for(blob.size)
  } else {
    succeeds
  }

  claim if fails { identical(self, was) }

  // Callers remove blobs for as long as they're told this, so there has to be one to remove.
  claim if fails :full(_) { was.blob_count > 0 }

  // It adds this blob under a new handle, and leaves the others as they were.
  claim if succeeds {
    @blob(result) == some(blob)
      and @differs_only_in(result, was)
      and @has_issued(result)
      and not was.has_issued(result)
      and @blob_count == was.blob_count + 1
      and @stored_bytes == was.stored_bytes + blob.size
  }

  // It goes into the fullest group that has room, and pages are only taken if there's none. Nothing
  // is released or moved unless those would go over the limit, and then only enough.
  claim if succeeds {
    shape = was.layout_of(blob.size)
    excess = was.excess_for(blob.size)
    released = was.pages() + (if was.pool.has_room(shape) { 0 } else { shape.pages }) - @pages()
    @group_of(result) is some(group)
      and was.pool.none_with_room_is_fuller(group, shape)
      and if excess == 0 {
        released == 0 and @handles.differs_only_in(result.owner(), was.handles)
      } else {
        excess <= released < excess + layout.group_pages_ceiling
      }
  }

  claim before Store.compact_in_part(_, wanted) {
    blob.size <= page_size and wanted == was.excess_for(blob.size)
  }

  claim Store.compact_in_part.calls.size <= 1 and Store.compact never called

  proof pool.pages_need_blobs(@pool)
  proof pool.reclaimable_is_never_negative(@pool)
  next_index = @handles.next_index()
  excess = room.excess_for_put(@pool, blob.size, has_handle: next_index is not none)
  if excess > 0 { @compact_in_part(excess) }

  owner = next_index else never
  prove @handles.matches(@pool) and @handles.live(owner) is none
  place = @pool.store(blob, owner)
  handle = @handles.insert(blob.size, place)
  @blob_count += 1
  @stored_bytes += blob.size
  handle
}

// Returns a copy of a blob, or none if it has been removed.
pub fn Store.get(self, handle: Handle) -> List<u8>? {
  claim result == @blob(handle)

  entry = try @handles.get(handle)
  var blob = List.filled(entry.size, u8(0))
  @pool.read(entry.place(), edit blob)
  blob
}

// Copies a blob to the start of a buffer, without allocating, and returns its size. It returns none
// if the blob has been removed. A buffer of page_size bytes is always large enough.
pub fn Store.read_into(self, handle: Handle, edit buffer: [u8]) -> Size? fails BufferTooSmall {
  claim match @blob(handle) {
    none => succeeds and result is none and buffer == old buffer
    some(blob) if buffer.size < blob.size =>
      fails BufferTooSmall { needed } and needed == blob.size and buffer == old buffer
    some(blob) => succeeds and result == blob.size and buffer == blob + (old buffer)[blob.size..]
  }

  claim never allocates

  entry = try @handles.get(handle)
  if buffer.size < entry.size { fail BufferTooSmall { needed: entry.size } }
  @pool.read(entry.place(), edit buffer[..entry.size])
  entry.size
}

// Returns a blob's size, or none if it has been removed.
pub fn Store.size_of(self, handle: Handle) -> Size? {
  claim result == @blob(handle)?.size
  claim never allocates

  (try @handles.get(handle)).size
}

// Removes a blob, or returns false if it had already been removed.
pub fn Store.remove(edit self, handle: Handle) -> Bool {
  spec was = old self

  claim result == (was.blob(handle) is not none)
  claim @blob(handle) is none and @differs_only_in(handle, was)
  claim @pages() <= was.pages()
  claim if was.has_handles_left() { @has_handles_left() }
  claim if was.blob(handle) is some(blob) {
    was.has_issued(handle)
      and @blob_count == was.blob_count - 1
      and @stored_bytes == was.stored_bytes - blob.size
  } else {
    identical(self, was)
  }

  claim never allocates

  entry = @handles.remove(handle) else return false
  @pool.free(entry.place())
  @blob_count -= 1
  @stored_bytes -= entry.size
  true
}

// Removes every blob, gives back the store's tables, and returns how many pages it released. The
// store keeps its settings, and no earlier handle reads or removes anything again.
pub fn Store.clear(edit self) -> ignorable Size {
  spec was = old self

  claim result == was.pages()
  claim @pages() == 0 and @reclaimable_pages() == 0 and @blob_count == 0 and @stored_bytes == 0
  claim every handle: Handle { @blob(handle) is none }
  claim @page_limit() == was.page_limit() and @max_group_pages() == was.max_group_pages()

  // No entry stays taken or retired, so it has as many handles as a new store.
  claim every index: u32 { @handles.generation(index) == 0 }
  claim @handles.epoch <= was.handles.epoch + 1
  claim never allocates

  @handles.clear()
  @blob_count = 0
  @stored_bytes = 0
  @pool.clear()
}

// Empties sparse groups into fuller ones, until each size has as few groups as its blobs fit in,
// and returns how many pages that released. It takes no new pages, and every handle stays valid.
pub fn Store.compact(edit self) -> ignorable Size {
  claim @pages() <= (old self).pages()
  claim result == (old self).pages() - @pages()
  claim result == (old self).reclaimable_pages()
  claim every handle: Handle { @blob(handle) == (old self).blob(handle) }
  claim compaction.is_compact(@pool) and compaction.kept_the_fullest(@pool, old @pool)
  claim @reclaimable_pages() == 0 and @has_no_new_room(old self)
  claim @handles.only_moved_released_groups(old @handles, @pool)
  claim never uses group.Group.new
  claim never allocates

  compaction.compact(edit @pool, edit @handles)
}

// Releases one group at a time, until it has released at least `wanted` pages or has no group to
// spare, and returns how many pages it released. Each time, it empties the group that has the
// fewest blobs for each of its pages. It takes no new pages, and every handle stays valid.
pub fn Store.compact_in_part(edit self, wanted: PageCount) -> ignorable Size {
  spec was = old self

  claim result == was.pages() - @pages()
  claim result == was.reclaimable_pages() - @reclaimable_pages()
  claim min(wanted, was.reclaimable_pages()) <= result < wanted + layout.group_pages_ceiling
  claim if wanted == 0 { identical(self, was) }
  claim every handle: Handle { @blob(handle) == was.blob(handle) }
  claim compaction.kept_the_fullest(@pool, was.pool) and @has_no_new_room(was)
  claim @handles.only_moved_released_groups(was.handles, @pool)
  claim never uses group.Group.new
  claim never allocates

  compaction.compact_in_part(edit @pool, edit @handles, wanted)
}

// Returns how many pages `compact` would release now, without moving anything.
pub fn Store.reclaimable_pages(self) -> Size {
  claim never allocates

  @pool.reclaimable_pages()
}

// The claims are written in terms of these definitions, which are never compiled.

// The bytes that a handle leads to, as they lie in the store's pages.
pub spec fn Store.blob(self, handle: Handle) -> List<u8>? {
  entry = try @handles.get(handle)
  (try @pool.content(entry.place())).bytes.first_items(entry.size)
}

// Whether the store has returned this handle, even if its blob has been removed since.
pub spec fn Store.has_issued(self, handle: Handle) -> Bool { @handles.has_issued(handle) }

pub spec fn Store.has_handles_left(self) -> Bool { not @handles.is_used_up() }

// Whether every other handle leads to just what it did.
pub spec fn Store.differs_only_in(self, handle: Handle, was: Store) -> Bool {
  every other: Handle { other == handle or @blob(other) == was.blob(other) }
}

spec fn Store.max_group_pages(self) -> GroupLength { @pool.classes.max_group_pages }

spec fn Store.layout_of(self, size: BlobSize) -> Layout {
  layout.layout_for(size, @max_group_pages())
}

// Whether each size that had no free slot still has none.
spec fn Store.has_no_new_room(self, was: Store) -> Bool {
  every size: BlobSize {
    was.pool.has_room(was.layout_of(size)) or not @pool.has_room(was.layout_of(size))
  }
}

// The pages that a whole compaction would leave.
spec fn Store.fewest_pages(self) -> Int { @pool.pages - @pool.reclaimable() }

// Whether this size's group has more pages than the limit.
pub spec fn Store.never_fits(self, size: BlobSize) -> Bool {
  @pool.limit is some(limit) and @layout_of(size).pages > limit
}

// How many pages over the limit a put would go, if nothing were compacted.
spec fn Store.excess_for(self, size: BlobSize) -> Int {
  shape = @layout_of(size)
  limit = @pool.limit else return 0
  if @pool.has_room(shape) { 0 } else { max(@pool.pages + shape.pages - limit, 0) }
}

// How many pages short a put is: those that a compaction would leave, plus the new group's, less
// the limit.
spec fn Store.short_for(self, size: BlobSize) -> Int {
  shape = @layout_of(size)
  limit = @pool.limit else return 0
  if @pool.has_room(shape) { 0 } else { max(@fewest_pages() + shape.pages - limit, 0) }
}

spec fn Store.group_of(self, handle: Handle) -> GroupId? { @handles.get(handle)?.place().group }
