// Empties the sparsest groups into the fullest, and tells the handles where their blobs have gone.

import ./cheapest { cheapest_class, is_cheapest }
import ./handles { HandleTable }
import ./layout { group_pages_ceiling }
import ./pool { Place, Pool, reclaimable_is_never_negative }
import ./ranking { GroupId }

// Returns how many pages it released.
pub fn compact(edit pool: Pool, edit handles: HandleTable) -> Size {
  spec was = old pool

  proved require handles.matches(pool) and pool.has_no_empty_group()
  claim keeps_blobs(pool, handles, was, old handles)
  claim result == was.pages - pool.pages and result == was.reclaimable()
  claim is_compact(pool) and kept_the_fullest(pool, was)
  claim pool.reclaimable() == 0 and has_no_new_room(pool, was)

  var released: Size = 0
  for class in 0..pool.rankings.size {
    invariant keeps_blobs(pool, handles, was, old handles)
    invariant released == was.pages - pool.pages and released == was.reclaimable_before(class)
    invariant every other, ranking in pool.rankings {
      if other < class {
        ranking.surplus() == 0
          and ranking.order.is_prefix_of(was.rankings[other].order)
          and (was.rankings[other].surplus() > 0 or identical(ranking, was.rankings[other]))
      } else {
        identical(ranking, was.rankings[other])
      }
    }

    released += compact_class(edit pool, edit handles, class)
  }

  prove every class, layout in pool.classes.layouts {
    pool.rankings[class].surplus() == 0 and pool.surplus(layout) == 0
  }

  proof full_classes_stay_full(was, pool)
  released
}

// Releases the groups that are cheapest to empty, until that comes to as many pages as are wanted
// or there's no group to spare. It returns how many pages it released.
pub fn compact_in_part(edit pool: Pool, edit handles: HandleTable, wanted: Int) -> Size {
  spec was = old pool
  spec spare = was.reclaimable()

  proved require handles.matches(pool) and pool.has_no_empty_group()
  claim keeps_blobs(pool, handles, was, old handles) and kept_the_fullest(pool, was)
  claim result == was.pages - pool.pages and result == spare - pool.reclaimable()
  claim min(wanted, spare) <= result <= spare and result < max(wanted + group_pages_ceiling, 1)
  claim if wanted <= 0 { identical(pool, was) and identical(handles, old handles) }
  claim has_no_new_room(pool, was)

  // It only empties a group while it's still short, and then always the cheapest.
  claim before empty_sparsest(now, _, class) {
    was.pages - now.pages < wanted
      and now.rankings.get(class)?.order.last() is some(id)
      and is_cheapest(now, id)
  }

  var released: Size = 0
  while released < wanted {
    // Every blob is readable between one group and the next, so it can stop after any of them.
    invariant keeps_blobs(pool, handles, was, old handles)
    invariant released == was.pages - pool.pages and released < max(wanted + group_pages_ceiling, 1)

    // Only spare groups go.
    invariant released == spare - pool.reclaimable()

    // They go from the sparse end of each ranking, which is why the fullest are kept.
    invariant every class, ranking in pool.rankings {
      ranking.order.is_prefix_of(was.rankings[class].order)
        and (was.rankings[class].surplus() > 0 or identical(ranking, was.rankings[class]))
    }

    // Nothing moves unless pages are wanted.
    invariant if wanted <= 0 { identical(pool, was) and identical(handles, old handles) }
    decreases pool.pages

    class = cheapest_class(pool) else break
    spec before = pool
    released += empty_sparsest(edit pool, edit handles, class)
    proof one_spare_group_fewer(before, pool, class)
  }

  proof reclaimable_is_never_negative(pool)
  proof full_classes_stay_full(was, pool)
  proof prefixes_keep_the_fullest(was, pool)
  released
}

fn compact_class(edit pool: Pool, edit handles: HandleTable, class: Size) -> Size {
  spec was = old pool

  proved require handles.matches(pool) and pool.has_no_empty_group() and class < pool.rankings.size
  claim keeps_blobs(pool, handles, was, old handles) and pool.only_changed_class(class, was)
  claim result == was.pages - pool.pages
  claim result == was.rankings[class].surplus() * was.classes.layouts[class].pages
  claim pool.rankings[class].surplus() == 0
  claim was.rankings[class].surplus() > 0 or identical(pool.rankings[class], was.rankings[class])
  claim pool.rankings[class].order.is_prefix_of(was.rankings[class].order)

  var released: Size = 0
  for done in 0..pool.rankings[class].spare_groups() {
    // Each pass releases one group, and keeps all that the claims above say.
    invariant released == was.pages - pool.pages
      and released == done * was.classes.layouts[class].pages
      and keeps_blobs(pool, handles, was, old handles)
      and pool.only_changed_class(class, was)
      and pool.rankings[class].order.is_prefix_of(was.rankings[class].order)

    invariant pool.rankings[class].surplus() == was.rankings[class].surplus() - done

    released += empty_sparsest(edit pool, edit handles, class)
  }

  released
}

// Moves the blobs of a class's sparsest group into its others, and releases that group's pages.
fn empty_sparsest(edit pool: Pool, edit handles: HandleTable, class: Size) -> Size {
  spec was = old pool

  proved require handles.matches(pool) and pool.has_no_empty_group() and class < pool.rankings.size
  proved require pool.rankings[class].surplus() > 0
  claim keeps_blobs(pool, handles, was, old handles) and pool.only_changed_class(class, was)
  claim result == was.pages - pool.pages and result == was.classes.layouts[class].pages
  claim pool.rankings[class].surplus() == was.rankings[class].surplus() - 1
  claim pool.rankings[class].order.is_prefix_of(was.rankings[class].order)

  spec kept = was.rankings[class].order.size - 1
  spec gone = was.rankings[class].order[kept]

  // The other groups have room for all of the class's blobs.
  prove was.rankings[class].counts.sum() <= kept * was.classes.layouts[class].slots
  source = pool.remove_sparsest(class)
  for next in 0..pool.classes.layouts[class].slots {
    invariant handles.only_moved_since(old handles) and pool.only_changed_class(class, was)
    invariant pool.has_no_empty_group() and has_no_new_group(pool, was) and pool.used(gone) is none
    invariant pool.rankings[class].order == was.rankings[class].order[..kept]

    // The blobs that are still to move are missing from the pool's counts.
    invariant pool.blob_count() + source.used_from(next) == was.blob_count()
    invariant pool.rankings[class].counts.sum() + source.used_from(next)
      == was.rankings[class].counts.sum()

    // Their handles still point to the source, and every other points to its blob in the pool.
    invariant every owner: u32 {
      if (old handles).place_of(owner) is some(from) {
        if from.group == gone and from.slot >= next {
          handles.place_of(owner) == from
        } else {
          handles.content(owner, pool) == was.content(from)
        }
      }
    }

    invariant every owner: u32 {
      if (old handles).place_of(owner) is some(from) and from.group != gone {
        handles.place_of(owner) == from
      }
    }

    invariant every place: Place {
      if pool.content(place) is some(content) { handles.place_of(content.owner) == place }
    }

    slot = u16(next)
    owner = source.owner(slot) else continue
    prove was.content(Place { group: gone, slot }) == source.content(slot)
    handles.relocate(owner, pool.adopt(class, source, slot, owner))
  }

  source.page_count()
}

// The claims are written in terms of these definitions.

// Whether each handle still leads to the same bytes, in a slot of the same layout, and in the very
// same slot if its group has been kept.
spec fn keeps_blobs(pool: Pool, handles: HandleTable, was: Pool, had: HandleTable) -> Bool {
  handles.matches(pool)
    and handles.only_moved_since(had)
    and (every owner: u32 { handles.content(owner, pool) == had.content(owner, was) })
    and handles.only_moved_released_groups(had, pool)
    and has_no_new_group(pool, was)
    and pool.has_no_empty_group()
    and pool.blob_count() == was.blob_count()
    and identical(pool.classes, was.classes)
}

pub spec fn is_compact(pool: Pool) -> Bool {
  every id: GroupId {
    if pool.group_at(id) is some(group) { pool.surplus(group.layout) == 0 }
  }
}

// Whether no group that has been released was fuller than one of its layout that's been kept.
pub spec fn kept_the_fullest(pool: Pool, was: Pool) -> Bool {
  every gone: GroupId {
    every kept: GroupId {
      if pool.group_at(gone) is none
          and pool.group_at(kept) is not none
          and was.group_at(gone) is some(a)
          and was.group_at(kept) is some(b)
          and a.layout == b.layout {
        a.used <= b.used
      }
    }
  }
}

spec fn has_no_new_group(pool: Pool, was: Pool) -> Bool {
  every id: GroupId { pool.used(id) is none or was.used(id) is not none }
}

// Whether each layout that had no room still has none.
spec fn has_no_new_room(pool: Pool, was: Pool) -> Bool {
  every layout in was.classes.layouts { was.has_room(layout) or not pool.has_room(layout) }
}

// Releasing a spare group of one class leaves the others with as many to spare.
proof fn one_spare_group_fewer(before: Pool, after: Pool, class: Size) {
  spec layouts = before.classes.layouts

  require class < before.rankings.size and after.only_changed_class(class, before)
  require after.rankings[class].surplus() == before.rankings[class].surplus() - 1

  claim after.reclaimable() == before.reclaimable() - layouts[class].pages

  prove every other, layout in layouts {
    before.surplus(layout) == before.rankings[other].surplus()
      and after.surplus(layout) == after.rankings[other].surplus()
  }

  sum_differs_at(
    layouts,
    class,
    layout => before.surplus(layout) * layout.pages,
    layout => after.surplus(layout) * layout.pages,
  )
}

// The rankings are sorted, so cutting their ends off drops the sparsest groups.
proof fn prefixes_keep_the_fullest(before: Pool, after: Pool) {
  require identical(after.classes, before.classes)
  require every class, ranking in after.rankings {
    ranking.order.is_prefix_of(before.rankings[class].order)
  }

  claim kept_the_fullest(after, before)
}

// A class with no room has no group to spare, so a compaction passes it by.
proof fn full_classes_stay_full(before: Pool, after: Pool) {
  require identical(after.classes, before.classes)
  require every class, ranking in before.rankings {
    ranking.surplus() > 0 or identical(after.rankings[class], ranking)
  }

  claim has_no_new_room(after, before)

  prove every class, layout in before.classes.layouts {
    before.has_room(layout) or not after.has_room(layout)
  } by {
    room_is_ranked(before, class)
  }
}

proof fn room_is_ranked(pool: Pool, class: Size) {
  require class < pool.rankings.size

  spec ranking = pool.rankings[class]

  claim pool.has_room(pool.classes.layouts[class]) == (ranking.next_to_fill() is not none)
  claim ranking.next_to_fill() is not none or ranking.surplus() == 0
}
