# densestore
An allocator that packs compressed pages of awkward sizes across the boundaries of scattered pages.
