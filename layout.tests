test layout_for {
  0, 8    => Layout { pages: 1, slots: 256, slot_size: 16 }
  17, 8   => Layout { pages: 1, slots: 128, slot_size: 32 }
  48, 8   => Layout { pages: 3, slots: 256, slot_size: 48 }
  400, 4  => Layout { pages: 1, slots: 10, slot_size: 400 }  // Lengths 1 to 4 are tied.
  400, 8  => Layout { pages: 5, slots: 51, slot_size: 400 }
  2049, 1 => Layout { pages: 1, slots: 1, slot_size: 4096 }
  2049, 4 => Layout { pages: 4, slots: 7, slot_size: 2336 }
  2049, 8 => Layout { pages: 8, slots: 15, slot_size: 2176 }
  3072, 8 => Layout { pages: 3, slots: 4, slot_size: 3072 }
  4096, 8 => Layout { pages: 1, slots: 1, slot_size: 4096 }
}

// This follows the spec's words, and shares nothing with the code.
fn plain_best_length(slot_size: Int, max_group_pages: Int) -> Int? {
  lengths = List.filled_by(max_group_pages, i => i + 1)
  lengths.min_by(pages => (F64(pages * 4096 % slot_size) / F64(pages * 4096), pages))
}

test "every size gets the shortest of the lengths that waste least" {
  for max_group_pages in 1..=8 {
    for size in 0..=4096 {
      layout = layout_for(size, max_group_pages)
      rounded = max(16, (size + 15) / 16 * 16)
      expect layout.slot_size >= size
      expect layout.slots == layout.pages * 4096 / rounded
      expect plain_best_length(rounded, max_group_pages) == layout.pages
      expect plain_best_length(layout.slot_size, max_group_pages) == layout.pages
      expect layout_for(layout.slot_size, max_group_pages) == layout
    }
  }
}
