// Keeps the groups of one slot size sorted by fullness, in constant time for each change.
//
// Groups that are equally full stand together, in a tier. A group only gains or loses one blob at a
// time, so it can change tiers by standing at the edge of its own, and moving that edge past
// itself.

import ./layout { SlotCount }

pub type GroupId = distinct u32

// Where each group stands in its ranking, by GroupId. All of a pool's rankings share one table.
pub type Positions = List<u32>

pub type Ranking {
  pub readonly order: List<GroupId>,  // The fullest is first.

  // The edges of the tiers: fuller_than[n] groups have more than n blobs. There's an entry for each
  // slot of a group, so the last one counts the groups that are full.
  fuller_than: List<u32>,
}

pub fn Ranking.new(slots: SlotCount) -> Ranking {
  Ranking { order: [], fuller_than: List.filled(slots, u32(0)) }
}

pub fn Ranking.fullest_with_room(self) -> GroupId? {
  @order.get(@fuller_than[@fuller_than.size - 1])
}

pub fn Ranking.add_empty(edit self, group: GroupId, edit positions: Positions) {
  positions.grow_to(Int(group) + 1, 0)
  positions[Int(group)] = u32(@order.size)
  @order.push(group)
}

// Records that the group from fullest_with_room has gained a blob, and now has `used` of them. It's
// the first of its tier, so it doesn't have to move.
pub fn Ranking.promote(edit self, used: u16) { @fuller_than[used - 1] += 1 }

// Records that a group has lost a blob, and now has `used` of them. If that's none, the group
// leaves the ranking.
pub fn Ranking.demote(edit self, group: GroupId, used: u16, edit positions: Positions) {
  @fuller_than[used] -= 1
  edge = @fuller_than[used]
  displaced = @order[edge]
  @order.swap(positions[Int(group)], edge)
  positions.swap(Int(group), Int(displaced))
  if used == 0 { @order.pop() }
}

// Returns how many groups wouldn't be needed if the blobs were packed as tightly as they can be.
pub fn Ranking.spare_groups(self) -> Size {
  // A group with n blobs is counted in n of the entries.
  blobs = @fuller_than.sum(groups => Int(groups))
  @order.size - blobs.ceil_div(@fuller_than.size)
}

// Takes the group with the fewest blobs out of the ranking. There has to be one.
pub fn Ranking.remove_sparsest(edit self) -> GroupId {
  for edit edge in @fuller_than {
    if edge < @order.size { break }
    edge -= 1
  }

  @order.pop() else panic("there's a group to remove")
}
