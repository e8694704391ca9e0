// A store for compressed pages, which packs them across the boundaries of scattered pages.

pub module

import ./layout

pub const page_size = layout.page_size

pub type BlobSize = layout.BlobSize
pub type GroupLength = layout.GroupLength
pub type Layout = layout.Layout
pub type SlotCount = layout.SlotCount
pub type SlotSize = layout.SlotSize

// Returns the shape of the groups that a store keeps blobs of this size in.
pub fn layout_for(size: BlobSize, max_group_pages: GroupLength = layout.longest_group) -> Layout {
  layout.layout_for(size, max_group_pages)
}
