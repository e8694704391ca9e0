// Decides how many pages a group has, and how it's cut into slots, for each size of blob.

pub const page_size = 4096
pub const longest_group = 8

// Slots are multiples of this. A finer step would fit blobs more tightly, but each extra slot size
// keeps a partly filled group of its own, and those cost more than the tighter fit saves.
pub const size_step = 16

pub type BlobSize = Int where 0 <= it <= page_size
pub type SlotSize = Int where size_step <= it <= page_size
pub type GroupLength = Int where 1 <= it <= longest_group
pub type SlotCount = Int where 1 <= it <= longest_group * page_size / size_step

// The shape of a group: `slots` slots of `slot_size` bytes, laid end to end across `pages` pages.
pub data Layout { pages: GroupLength, slots: SlotCount, slot_size: SlotSize }
  where slots * slot_size <= pages * page_size

// Returns the layout of the groups that hold blobs of this size.
pub fn layout_for(blob_size: BlobSize, max_pages: GroupLength = longest_group) -> Layout {
  spec rounded = size_step * max(1, (blob_size + size_step - 1) / size_step)

  claim result.slot_size >= blob_size and result.pages <= max_pages
  claim wastes_least(result.pages, rounded, max_pages)
  claim result.slots == result.pages * page_size / rounded

  size = max(blob_size.round_up(size_step), size_step)
  pages = best_length(size, max_pages)
  slots = pages * page_size / size

  // Stretching the slots over the unused tail costs nothing. It gives neighboring sizes the same
  // layout, so that they can share groups.
  Layout { pages, slots, slot_size: pages * page_size / slots / size_step * size_step }
}

// Returns the group length that wastes the smallest fraction of its bytes, or the shortest of
// several that do.
fn best_length(slot_size: SlotSize, max_pages: GroupLength) -> GroupLength {
  claim result <= max_pages and wastes_least(result, slot_size, max_pages)

  var best: GroupLength = 1
  for pages in 2..max_pages + 1 {
    if wasted(pages, slot_size) * best < wasted(best, slot_size) * pages { best = pages }
  }

  best
}

fn wasted(pages: GroupLength, slot_size: SlotSize) -> Int { pages * page_size % slot_size }

// Whether no permitted length wastes a smaller fraction than `pages` does. The fractions are
// cross-multiplied to keep them exact.
spec fn wastes_least(pages: Int, slot_size: Int, max_pages: Int) -> Bool {
  slot_size > 0 and every other in 1..=max_pages {
    (pages * page_size % slot_size) * other <= (other * page_size % slot_size) * pages
  }
}
