// Decides how many pages a group has, and how it's cut into slots, for each size of blob.

pub const page_size = 4096

// No group has more pages than this. Each store has a max_group_pages of its own, up to this.
pub const group_pages_ceiling = 8

// Slots are multiples of this. A finer step would fit blobs more tightly, but each extra slot size
// keeps a partly filled group of its own, and those cost more than the tighter fit saves.
pub const size_step = 16

pub const most_slots = group_pages_ceiling * page_size / size_step

pub type BlobSize = Int where 0 <= it <= page_size
pub type SlotSize = Int where size_step <= it <= page_size
pub type GroupLength = Int where 1 <= it <= group_pages_ceiling
pub type PageCount = Int where it >= 0
pub type SlotCount = Int where 1 <= it <= most_slots

// A size that a caller asks about. It needn't be a real blob's, so it may not fit in a Size.
pub type ByteCount = Int where it >= 0

// The shape of a group: `slots` slots of `slot_size` bytes, laid end to end across `pages` pages.
pub data Layout { pages: GroupLength, slots: SlotCount, slot_size: SlotSize }
  where slots * slot_size <= pages * page_size

// Returns the layout of the groups that hold blobs of this size.
pub fn layout_for(
  blob_size: BlobSize,
  max_group_pages: GroupLength = group_pages_ceiling,
) -> Layout {
  claim result.slot_size >= blob_size and result.pages <= max_group_pages
  claim wastes_least(result.pages, rounded(blob_size), max_group_pages)
  claim result.slots == result.pages * page_size / rounded(blob_size)
  claim result.slot_size == result.pages * page_size / result.slots / size_step * size_step

  size = max(blob_size.round_up(size_step), size_step)
  pages = best_length(size, max_group_pages)
  slots = pages * page_size / size

  // Stretching the slots over the unused tail costs nothing. It gives neighboring sizes the same
  // layout, so that they can share groups.
  Layout { pages, slots, slot_size: pages * page_size / slots / size_step * size_step }
}

// Returns the group length that wastes the smallest fraction of its bytes, or the shortest of
// several that do.
fn best_length(slot_size: SlotSize, max_group_pages: GroupLength) -> GroupLength {
  claim result <= max_group_pages and wastes_least(result, slot_size, max_group_pages)

  var best: GroupLength = 1
  for pages in 2..max_group_pages + 1 {
    invariant best < pages and wastes_least(best, slot_size, pages - 1)

    prove every other in 1..pages {
      if saving(pages, best, slot_size) > 0 { saving(pages, other, slot_size) > 0 }
    } by {
      savings_add_up(pages, best, other, slot_size)
    }

    if wasted(pages, slot_size) * best < wasted(best, slot_size) * pages { best = pages }
  }

  best
}

fn wasted(pages: GroupLength, slot_size: SlotSize) -> Int { pages * page_size % slot_size }

spec fn rounded(size: Int) -> Int { size_step * max(1, (size + size_step - 1) / size_step) }

// Positive if groups of `pages` waste a smaller fraction than groups of `other` do, and 0 if
// they're tied. The fractions are cross-multiplied to keep them exact.
spec fn saving(pages: Int, other: Int, slot_size: Int) -> Int {
  opaque

  require slot_size > 0

  (other * page_size % slot_size) * pages - (pages * page_size % slot_size) * other
}

// Whether no permitted length wastes a smaller fraction than `pages` does, and no shorter one ties.
spec fn wastes_least(pages: Int, slot_size: Int, max_group_pages: Int) -> Bool {
  slot_size > 0
    and (every other in 1..=max_group_pages { saving(pages, other, slot_size) >= 0 })
    and every other in 1..pages { saving(pages, other, slot_size) > 0 }
}

proof fn savings_add_up(a: GroupLength, b: GroupLength, c: GroupLength, size: SlotSize) {
  claim if saving(a, b, size) > 0 and saving(b, c, size) >= 0 { saving(a, c, size) > 0 }

  prove saving(a, c, size) * b == saving(a, b, size) * c + saving(b, c, size) * a
}

// A larger blob that still fits a size's slots gets the same layout. So stretching the slots never
// makes another length the better one, and a group's slot size is enough to tell its layout.
pub proof fn layout_is_shared(size: BlobSize, larger: BlobSize, max_group_pages: GroupLength) {
  require size <= larger <= layout_for(size, max_group_pages).slot_size

  claim layout_for(larger, max_group_pages) == layout_for(size, max_group_pages)

  a = layout_for(size, max_group_pages)
  b = layout_for(larger, max_group_pages)
  prove rounded(size) <= rounded(larger) <= a.slot_size
  prove a.pages * page_size / rounded(larger) == a.slots
  prove b.pages * page_size / rounded(size) >= b.slots
  has_most_slots(a.pages, b.pages, rounded(size), max_group_pages)
  has_most_slots(b.pages, a.pages, rounded(larger), max_group_pages)
  prove a.pages == b.pages
}

// The length that wastes least is the one with the most slots to a page.
proof fn has_most_slots(
  best: GroupLength,
  other: GroupLength,
  size: SlotSize,
  max_group_pages: Int,
) {
  spec lead = (best * page_size / size) * other - (other * page_size / size) * best

  require other <= max_group_pages, wastes_least(best, size, max_group_pages)

  claim lead >= 0 and (lead > 0 or best <= other)

  prove saving(best, other, size) == lead * size
}
