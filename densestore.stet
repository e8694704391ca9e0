// A store for compressed pages, which packs them across the boundaries of scattered pages.
//
// It links a few pages into a group, and lays equal slots across them, so a blob may straddle two
// pages. Each size of slot gets the group length that wastes the smallest fraction.

pub module

import ./compaction
import ./handles { HandleTable }
import ./layout
import ./pool { Pool }

// The size of a page, and of the largest blob.
pub const page_size = layout.page_size

pub type Handle = handles.Handle
pub type BlobSize = layout.BlobSize
pub type GroupLength = layout.GroupLength
pub type Layout = layout.Layout
pub type SlotCount = layout.SlotCount
pub type SlotSize = layout.SlotSize

// It's unique so that a slip can't copy all of its pages.
pub unique type Store {
  pool: Pool,
  handles: HandleTable,
  pub readonly blob_count: Size = 0,
  pub readonly stored_bytes: Size = 0,  // The sum of the blobs' sizes.
}

pub type PutError = too_large(Size) | out_of_handles

PutError is Shown {
  fn text(self) -> Text {
    match self {
      :too_large(size) => "a blob of {size} bytes is larger than a page of {page_size}"
      :out_of_handles => "the store has no handles left"
    }
  }
}

pub data BufferTooSmall { needed: Size }

BufferTooSmall is Shown {
  fn text(self) -> Text { "the blob needs a buffer of {@needed} bytes" }
}

// Returns the shape of the groups that a store keeps blobs of this size in.
pub fn layout_for(size: BlobSize, max_group_pages: GroupLength = layout.longest_group) -> Layout {
  layout.layout_for(size, max_group_pages)
}

// Makes an empty store. Longer groups pack a large store more tightly, but each size in use keeps
// at least one whole group, so a store of a few megabytes is smaller with shorter ones.
pub fn Store.new(max_group_pages: GroupLength = layout.longest_group) -> Store {
  Store { pool: Pool.new(max_group_pages), handles: HandleTable.new() }
}

// Returns how many pages the store holds.
pub fn Store.pages(self) -> Size { @pool.pages }

// Stores a copy of a blob, and returns a handle that this store has never returned before.
pub fn Store.put(edit self, blob: [u8]) -> Handle fails PutError {
  claim if succeeds { @get(result) is some(stored) and stored == blob }
  claim fails == (blob.size > page_size or (old self).handles.is_used_up())

  if blob.size > page_size { fail :too_large(blob.size) }
  owner = @handles.next_index() else fail :out_of_handles
  place = @pool.store(blob, owner)
  handle = @handles.insert(blob.size, place)
  @blob_count += 1
  @stored_bytes += blob.size
  handle
}

// Returns a copy of a blob, or none if it has been removed.
pub fn Store.get(self, handle: Handle) -> List<u8>? {
  entry = try @handles.get(handle)
  var blob = List.filled(entry.size, u8(0))
  @pool.read(entry.place(), edit blob)
  blob
}

// Copies a blob to the start of a buffer, without allocating, and returns its size. It returns none
// if the blob has been removed. A buffer of page_size bytes is always large enough.
pub fn Store.read_into(self, handle: Handle, edit buffer: [u8]) -> Size? fails BufferTooSmall {
  claim if succeeds and result is some(size) {
    @get(handle) is some(blob) and buffer[..size] == blob
  }

  entry = try @handles.get(handle)
  if buffer.size < entry.size { fail BufferTooSmall { needed: entry.size } }
  @pool.read(entry.place(), edit buffer[..entry.size])
  entry.size
}

// Returns a blob's size, or none if it has been removed.
pub fn Store.size_of(self, handle: Handle) -> Size? { (try @handles.get(handle)).size }

// Removes a blob, or returns false if it had already been removed.
pub fn Store.remove(edit self, handle: Handle) -> Bool {
  claim result == ((old self).size_of(handle) is not none)
  claim @size_of(handle) is none

  entry = @handles.remove(handle) else return false
  @pool.free(entry.place())
  @blob_count -= 1
  @stored_bytes -= entry.size
  true
}

// Empties sparse groups into fuller ones, until each size has as few groups as its blobs fit in,
// and returns how many pages that released. It takes no new pages, and every handle stays valid.
pub fn Store.compact(edit self) -> ignorable Size {
  claim @pages() <= (old self).pages()
  claim result == (old self).pages() - @pages()

  compaction.compact(edit @pool, edit @handles)
}

// Returns how many pages `compact` would release now, without moving anything.
pub fn Store.reclaimable_pages(self) -> Size { @pool.reclaimable_pages() }
