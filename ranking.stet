// Keeps the groups of one slot size sorted by fullness, in constant time for each change.
//
// Groups that are equally full stand together, in a tier. A group only gains or loses one blob at a
// time, so it can change tiers by standing at the edge of its own, and moving that edge past
// itself.

import ./layout { SlotCount, most_slots }

pub type GroupId = distinct u32

// Where each group stands in its ranking, by GroupId. All of a pool's rankings share one table.
pub type Positions = List<u32>

pub type Ranking {
  pub readonly order: List<GroupId>,  // The fullest is first.

  // The edges of the tiers: fuller_than[n] groups have more than n blobs. There's an entry for each
  // slot of a group, so the last one counts the groups that are full.
  fuller_than: List<u32>,

  blobs: Size = 0,                            // In all of its groups.
  pub readonly counts: ProofOnly<List<u16>>,  // How many blobs each group of the order has.
}
  claim 1 <= @fuller_than.size <= most_slots
  claim @counts.size == @order.size and @order.size <= u32.max_value()
  claim every count in @counts { count <= @fuller_than.size }
  claim every later in 0..@counts.size {
    every earlier in 0..later { @counts[earlier] >= @counts[later] }
  }

  claim every n, edge in @fuller_than {
    edge <= @order.size and every i, count in @counts { (i < edge) == (count > n) }
  }

  claim @blobs == @counts.sum()

pub fn Ranking.new(slots: SlotCount) -> Ranking {
  claim result.order.size == 0 and result.slots() == slots

  Ranking { order: [], fuller_than: List.filled(slots, u32(0)), counts: proof_only([]) }
}

pub fn Ranking.fullest_with_room(self) -> GroupId? {
  claim result == @next_to_fill()
  claim result is not none or @counts.sum() == @order.size * @slots()

  @order.get(@fuller_than[@fuller_than.size - 1])
}

pub fn Ranking.add_empty(edit self, group: GroupId, edit positions: Positions) {
  proved require @order.size < u32.max_value()

  positions.grow_to(Int(group) + 1, 0)
  positions[Int(group)] = u32(@order.size)
  @order.push(group)
  @counts = proof_only(@counts + [0])
}

// Records that the group from fullest_with_room has gained a blob, and now has `used` of them. It's
// the first of its tier, so it doesn't have to move.
pub fn Ranking.promote(edit self, used: u16) {
  spec at = (old self).full_groups()

  proved require @counts.get(at) is some(count) and used == count + 1
  claim @counts == (old @counts).with_item_at(at, used) and @slots() == (old self).slots()

  @fuller_than[used - 1] += 1
  @blobs += 1
  @counts = proof_only(@counts.with_item_at(at, used))
}

// Records that a group has lost a blob, and now has `used` of them.
pub fn Ranking.demote(edit self, group: GroupId, used: u16, edit positions: Positions) {
  proved require every id in @order { Int(id) < positions.size }
  proved require positions.get(Int(group)) is some(at)
    and @order.get(at) == group
    and @counts[at] == used + 1

  spec last = @fuller_than[used] - 1
  prove last >= positions[Int(group)] and @counts[last] == used + 1
  prove every i in last + 1..@counts.size { @counts[i] <= used }
  @fuller_than[used] -= 1
  @blobs -= 1
  edge = @fuller_than[used]
  displaced = @order[edge]
  @order.swap(positions[Int(group)], edge)
  positions.swap(Int(group), Int(displaced))
  @counts = proof_only(@counts.with_item_at(edge, used))
}

// Returns how many groups wouldn't be needed if the blobs were packed as tightly as they can be.
pub fn Ranking.spare_groups(self) -> Size {
  claim result == @surplus()

  @order.size - @blobs.ceil_div(@fuller_than.size)
}

// Takes the group with the fewest blobs out of the ranking.
pub fn Ranking.remove_sparsest(edit self) -> GroupId {
  proved require @order.size > 0
  claim old @order == @order + [result] and @counts == (old @counts)[..@order.size]
  claim @slots() == (old self).slots()

  spec before = @fuller_than
  spec fewest = @counts[@order.size - 1]

  // The tiers that end at the last group are the ones that count its blobs.
  prove every n, edge in before { (edge == @order.size) == (n < fewest) }
  for done, edit edge in @fuller_than {
    invariant done <= fewest and @fuller_than.size == before.size
    invariant @blobs == @counts.sum() - done  // Each tier that it leaves stands for one blob.

    if edge < @order.size { break }
    edge -= 1
    @blobs -= 1
  }

  @counts = proof_only(@counts[..@order.size - 1])
  @order.pop() else never
}

// Forgets every group, and gives back the memory of the order, which List.clear would keep.
pub fn Ranking.clear(edit self) {
  claim @order.size == 0 and @slots() == (old self).slots()

  @order = []
  @fuller_than.fill(0)
  @blobs = 0
  @counts = proof_only([])
}

// How many slots each group has.
pub spec fn Ranking.slots(self) -> Int { @fuller_than.size }

pub spec fn Ranking.full_groups(self) -> Int { @fuller_than.last() else 0 }

// Claims use these two in place of fullest_with_room and spare_groups. If a `proved require` called
// ordinary code, a program that says `must not panic` couldn't rely on them.

pub spec fn Ranking.next_to_fill(self) -> GroupId? { @order.get(@full_groups()) }

pub spec fn Ranking.surplus(self) -> Int { @order.size - @counts.sum().ceil_div(max(@slots(), 1)) }
