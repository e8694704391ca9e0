// Decides whether there's room for a new blob, or under a new limit. It changes nothing: it either
// refuses, or returns the excess, which is how many pages the store first has to compact by.

import ./layout { ByteCount, GroupLength, PageCount, page_size }
import ./pool { Pool }

// `never_fits` holds the length of a group that's longer than the limit, so removing blobs wouldn't
// help. `full` holds how many pages short the store would still be after a whole compaction.
pub type PutError = too_large(ByteCount) | out_of_handles | never_fits(GroupLength) | full(Size)

pub PutError is Shown {
  fn text(self) -> Text {
    match self {
      :too_large(size) => "a blob of {size} bytes is larger than a page of {page_size}"
      :out_of_handles => "the store has no handles left"
      :never_fits(pages) =>
        "the blob never fits, since its group of {pages.with_noun("page")} is over the limit"
      :full(short) => "the store is full, and {short.with_noun("page")} short"
    }
  }
}

// A whole compaction would still leave the store `short` pages over the limit.
pub data LimitTooLow { short: Size }

pub LimitTooLow is Shown {
  fn text(self) -> Text {
    "the limit is {@short.with_noun("page")} short of what the blobs need"
  }
}

// Every reason to refuse a put is here, in the order that they're reported. This is the only part
// of a put that can fail, which it has to be able to do with no memory left. It's inline because
// every put comes through here, and most leave within three lines.
pub inline fn excess_for_put(pool: Pool, size: ByteCount, has_handle: Bool) -> Size fails PutError {
  claim never allocates

  if size > page_size { fail :too_large(size) }
  if not has_handle { fail :out_of_handles }

  limit = pool.limit else return 0
  pages = pool.group_pages_for(size)
  if pages > limit { fail :never_fits(pages) }
  if pool.has_free_slot_for(size) { return 0 }

  // The groups that are there have to fit in what the new one leaves of the limit.
  excess_over(pool, limit - pages) catch LimitTooLow { short } { fail :full(short) }
}

// Returns how many pages the pool holds beyond a limit. It fails if a whole compaction wouldn't
// release that many.
pub fn excess_over(pool: Pool, limit: PageCount) -> Size fails LimitTooLow {
  excess = max(pool.pages - limit, 0)
  if excess > 0 {
    short = excess - pool.reclaimable_pages()
    if short > 0 { fail LimitTooLow { short } }
  }

  excess
}
