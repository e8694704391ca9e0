// Chooses which group to empty next, when compacting in part.

import ./layout { Layout }
import ./pool { Pool }
import ./ranking { GroupId }

// Of the classes that can spare a group, returns the one whose sparsest group has the fewest blobs
// for each of its pages. On a tie, it's the one with smaller slots.
pub fn cheapest_class(pool: Pool) -> Size? {
  claim if result is some(class) {
    class < pool.rankings.size
      and pool.rankings[class].surplus() > 0
      and pool.rankings[class].order.last() is some(id)
      and is_cheapest(pool, id)
  } else {
    pool.reclaimable() == 0
  }

  var cheapest: Size? = none
  for class, ranking in pool.rankings {
    invariant if cheapest is some(best) {
      best < class and pool.rankings[best].surplus() > 0 and every other in 0..class {
        pool.rankings[other].surplus() == 0
          or not sparsest_cost(pool, other).is_below(sparsest_cost(pool, best))
      }
    } else {
      pool.reclaimable_before(class) == 0
        and every other in 0..class { pool.rankings[other].surplus() == 0 }
    }

    if ranking.spare_groups() == 0 { continue }
    if cheapest is some(best) and not is_cheaper(pool, class, best) { continue }
    cheapest = class
  }

  cheapest
}

fn is_cheaper(pool: Pool, class: Size, other: Size) -> Bool {
  proved require class < pool.rankings.size and pool.rankings[class].order.size > 0
  proved require other < pool.rankings.size and pool.rankings[other].order.size > 0
  claim result == sparsest_cost(pool, class).is_below(sparsest_cost(pool, other))

  a = pool.classes.layouts[class]
  b = pool.classes.layouts[other]

  // The fractions are cross-multiplied to keep them exact.
  saving = pool.fewest_blobs(other) * a.pages - pool.fewest_blobs(class) * b.pages
  saving > 0 or (saving == 0 and a.slot_size < b.slot_size)
}

// The claims are written in terms of these definitions.

// What it takes to empty a group.
spec data Cost { blobs: Int, layout: Layout }

// Whether it has fewer blobs for each page, or as many in smaller slots. Every group length divides
// 840, so the fractions are exact.
spec fn Cost.is_below(self, other: Cost) -> Bool {
  @blobs_per_840_pages() < other.blobs_per_840_pages()
    or (@blobs_per_840_pages() == other.blobs_per_840_pages()
      and @layout.slot_size < other.layout.slot_size)
}

spec fn Cost.blobs_per_840_pages(self) -> Int { @blobs * (840 / @layout.pages) }

spec fn sparsest_cost(pool: Pool, class: Int) -> Cost {
  require 0 <= class < pool.rankings.size

  Cost { blobs: pool.rankings[class].counts.last() else 0, layout: pool.classes.layouts[class] }
}

// Whether this group's layout can spare one, and no group of such a layout costs less to empty.
pub spec fn is_cheapest(pool: Pool, id: GroupId) -> Bool {
  pool.group_at(id) is some(chosen) and pool.surplus(chosen.layout) > 0 and every other: GroupId {
    if pool.group_at(other) is some(group) and pool.surplus(group.layout) > 0 {
      not Cost { blobs: group.used, layout: group.layout }.is_below(Cost {
        blobs: chosen.used,
        layout: chosen.layout,
      })
    }
  }
}
