// Owns all the groups. It finds a slot for each blob, and takes and releases pages to suit.
//
// The limit on pages is kept here so that it's proved to hold whenever pages are taken. Whether
// there's room under it is decided in room.stet, and which groups to empty in compaction.stet and
// cheapest.stet.

import ./classes { SizeClasses }
import ./group { Content, Group }
import ./layout {
  BlobSize, GroupLength, Layout, PageCount, group_pages_ceiling, layout_for, most_slots, page_size,
}
import ./ranking { GroupId, Positions, Ranking }

pub data Place { group: GroupId, slot: u16 }

// The ids that have no group are linked through their cells, so that releasing one needs no memory.
type Cell = held(Group) | vacant(GroupId?)

pub type Pool {
  pub readonly classes: SizeClasses,
  pub readonly rankings: List<Ranking>,  // The groups of each class.
  groups: List<Cell>,
  last_vacated: GroupId? = none,
  vacant_ids: ProofOnly<List<GroupId>> = proof_only([]),  // In the order that they were vacated.
  positions: Positions = [],
  pub readonly pages: Size = 0,
  pub readonly limit: PageCount? = none,
}
  claim @pages == @groups.sum(cell => cell.group()?.page_count() else 0)

  // Only add_group takes pages, and this has to hold as soon as it has.
  claim if @limit is some(limit) { @pages <= limit }

  // The links go back through every vacant id, and through none twice.
  claim @last_vacated == @vacant_ids.last()
  claim every i, id in @vacant_ids {
    @groups.get(Int(id)) is some(:vacant(next)) and next == @vacant_ids.get(i - 1)
  }

  claim every i in 0..@vacant_ids.size {
    every j in 0..i { @vacant_ids[i] != @vacant_ids[j] }
  }

  claim @vacant_ids.size == @groups.count(cell => cell is :vacant(_))
  claim @groups.size <= u32.max_value()

  // Each ranking has the groups of its layout and no others, and knows how full they are.
  claim @rankings.size == @classes.layouts.size
  claim every class, ranking in @rankings {
    layout = @classes.layouts[class]
    ranking.slots() == layout.slots
      and ranking.order.size == groups_with(@groups, layout)
      and ranking.counts.sum() == blobs_with(@groups, layout)
  }

  claim every class, ranking in @rankings {
    every at, id in ranking.order {
      @groups.get(Int(id)) is some(:held(group))
        and group.layout == @classes.layouts[class]
        and group.used == ranking.counts[at]
        and @positions.get(Int(id)) == at
    }
  }

  claim every id, cell in @groups {
    if cell is :held(group) {
      @rankings.get(@classes.class_of(group.slot_size)) is some(ranking)
        and @positions.get(id) is some(at)
        and ranking.order.get(at) is some(ranked)
        and Int(ranked) == id
    }
  }

pub fn Pool.new(max_group_pages: GroupLength) -> Pool {
  claim result.classes.max_group_pages == max_group_pages
  claim result.limit is none
  claim result.pages == 0 and result.blob_count() == 0 and result.has_no_empty_group()
  claim every place: Place { result.content(place) is none }

  classes = SizeClasses.new(max_group_pages)
  rankings = classes.layouts.map(layout => Ranking.new(layout.slots))
  Pool { classes, rankings, groups: [] }
}

pub fn Pool.set_limit(edit self, limit: PageCount?) {
  proved require if limit is some(most) { @pages <= most }

  @limit = limit
}

pub fn Pool.group_pages_for(self, size: BlobSize) -> GroupLength {
  claim result == layout_for(size, @classes.max_group_pages).pages

  @classes.layouts[@classes.class_for(size)].pages
}

pub fn Pool.has_free_slot_for(self, size: BlobSize) -> Bool {
  claim result == @has_room(layout_for(size, @classes.max_group_pages))

  @rankings[@classes.class_for(size)].fullest_with_room() is not none
}

// Copies a blob into the fullest group that has room for it, or else into a new one.
pub fn Pool.store(edit self, blob: [u8], owner: u32) -> Place {
  require blob.size <= page_size

  spec was = old self
  spec layout = layout_for(blob.size, was.classes.max_group_pages)

  proved require @has_no_empty_group() and @blob_count() < u32.max_value()
  proved require @classes.layouts.get(@classes.class_of(blob.size)) is some(shape)
    and if @limit is some(limit) { @has_room(shape) or @pages + shape.pages <= limit }
  claim was.content(result) is none and @differs_only_in(result, was)
  claim @content(result) is some(content)
    and content.owner == owner
    and content.layout == layout
    and blob.is_prefix_of(content.bytes)

  claim @has_no_empty_group() and @blob_count() == was.blob_count() + 1
  claim @pages == was.pages + if was.has_room(layout) { 0 } else { layout.pages }
  claim was.none_with_room_is_fuller(result.group, layout)

  class = @classes.class_for(blob.size)
  id = @rankings[class].fullest_with_room() else { @add_group(class) }

  // This is quicker to prove here, before the slot is taken.
  prove was.none_with_room_is_fuller(id, layout)
  place = @occupy(class, id, owner)
  :held(group) = edit @groups[Int(id)] else never
  group.write(place.slot, blob)
  place
}

// Fills the buffer from the start of a slot.
pub fn Pool.read(self, place: Place, edit buffer: [u8]) {
  proved require @content(place) is some(content) and buffer.size <= content.bytes.size
  claim @content(place) is some(content) and buffer == content.bytes[..buffer.size]

  :held(group) = @groups[Int(place.group)] else never
  group.read(place.slot, edit buffer)
}

// Frees a slot, and releases its group's pages if no other slot there is taken.
pub fn Pool.free(edit self, place: Place) {
  spec was = old self

  proved require @has_no_empty_group() and @content(place) is not none
  claim @content(place) is none and @differs_only_in(place, was)
  claim @has_no_empty_group() and @blob_count() == was.blob_count() - 1
  claim was.group_at(place.group) is some(from)
    and @pages == was.pages - if from.used == 1 { from.layout.pages } else { 0 }

  :held(group) = edit @groups[Int(place.group)] else never
  group.vacate(place.slot)
  used = group.used
  class = @classes.class_for(group.slot_size)
  @rankings[class].demote(place.group, used, edit @positions)
  if used == 0 { _ = @remove_sparsest(class) }
}

// Releases every group, gives back the tables that grew with them, and returns how many pages that
// released. It works in place, since Pool.new would need memory.
pub fn Pool.clear(edit self) -> Size {
  claim result == old @pages
  claim @pages == 0 and @blob_count() == 0 and @reclaimable() == 0
  claim every id: GroupId { @group_at(id) is none }
  claim @limit == old @limit and identical(@classes, old @classes)

  for edit ranking in @rankings { ranking.clear() }
  @groups = []
  @last_vacated = none
  @vacant_ids = proof_only([])
  @positions = []
  replace(edit @pages, 0)
}

// Returns how many pages a compaction would release now.
pub fn Pool.reclaimable_pages(self) -> Size {
  claim result == @reclaimable()

  var pages: Size = 0
  for class, ranking in @rankings {
    invariant pages == @reclaimable_before(class) and pages <= class * (1 << 35)

    pages += ranking.spare_groups() * @classes.layouts[class].pages
  }

  pages
}

// Returns how many blobs a class's sparsest group has.
pub fn Pool.fewest_blobs(self, class: Size) -> Size {
  proved require class < @rankings.size and @rankings[class].order.size > 0
  claim @rankings[class].counts.last() is some(count) and result == count

  id = @rankings[class].order.last() else never
  :held(group) = @groups[Int(id)] else never
  group.used
}

// Takes out a class's sparsest group. Its pages are released when the result is dropped.
pub fn Pool.remove_sparsest(edit self, class: Size) -> Group {
  spec was = old self

  proved require class < @rankings.size and @rankings[class].order.size > 0
  claim was.rankings[class].order.last() is some(gone)
    and was.group_at(gone) == result
    and every id: GroupId {
      @group_at(id) == if id == gone { none } else { was.group_at(id) }
    }

  claim @blob_count() == was.blob_count() - result.used
  claim @pages == was.pages - result.layout.pages
  claim result.layout == @classes.layouts[class] and @only_changed_class(class, was)
  claim @rankings[class].order == was.rankings[class].order[..was.rankings[class].order.size - 1]
  claim @rankings[class].counts.sum() == was.rankings[class].counts.sum() - result.used

  id = @rankings[class].remove_sparsest()
  :held(group) = replace(edit @groups[Int(id)], :vacant(@last_vacated)) else never
  @pages -= group.page_count()
  @last_vacated = id
  @vacant_ids = proof_only(@vacant_ids + [id])
  group
}

// Copies a slot of a group that's been taken out into the fullest one of its class that has room.
pub fn Pool.adopt(edit self, class: Size, source: Group, slot: u16, owner: u32) -> Place {
  spec was = old self

  proved require class < @rankings.size and source.layout == @classes.layouts[class]
  proved require source.content(slot)?.owner == owner
  proved require @rankings[class].counts.sum() < @rankings[class].order.size * source.layout.slots
  claim was.content(result) is none and @differs_only_in(result, was)
  claim @content(result) == source.content(slot)
  claim was.none_with_room_is_fuller(result.group, source.layout)
  claim every id: GroupId {
    @used(id) == was.used(id) or (was.used(id) is some(used) and @used(id) == used + 1)
  }

  claim @blob_count() == was.blob_count() + 1 and @only_changed_class(class, was)
  claim @rankings[class].order == was.rankings[class].order
  claim @rankings[class].counts.sum() == was.rankings[class].counts.sum() + 1

  id = @rankings[class].fullest_with_room() else never
  place = @occupy(class, id, owner)
  :held(group) = edit @groups[Int(id)] else never
  group.copy_slot(place.slot, source, slot)
  place
}

// Takes a slot in a group, which has to be the fullest in its class that has room.
fn Pool.occupy(edit self, class: Size, id: GroupId, owner: u32) -> Place {
  spec was = old self

  proved require class < @rankings.size and @rankings[class].next_to_fill() == id
  claim result.group == id and result.slot < @classes.layouts[class].slots
  claim was.content(result) is none and @differs_only_in(result, was)
  claim @content(result) is some(content)
    and content.owner == owner
    and content.layout == @classes.layouts[class]

  claim every other: GroupId {
    @used(other) == if other == id { (was.used(id) else 0) + 1 } else { was.used(other) }
  }

  claim @blob_count() == was.blob_count() + 1 and @only_changed_class(class, was)
  claim @rankings[class].order == was.rankings[class].order
  claim @rankings[class].counts.sum() == was.rankings[class].counts.sum() + 1

  :held(group) = edit @groups[Int(id)] else never
  slot = group.occupy(owner)
  used = group.used
  @rankings[class].promote(used)
  Place { group: id, slot }
}

fn Pool.add_group(edit self, class: Size) -> GroupId {
  spec was = old self

  proved require class < @rankings.size and @rankings[class].next_to_fill() is none
  proved require @has_no_empty_group() and @blob_count() < u32.max_value()
  proved require if @limit is some(limit) { @pages + @classes.layouts[class].pages <= limit }
  claim @rankings[class].next_to_fill() == result and was.used(result) is none
  claim every id: GroupId {
    @used(id) == if id == result { 0 } else { was.used(id) }
  }

  claim every place: Place { @content(place) == was.content(place) }
  claim @blob_count() == was.blob_count()
  claim @pages == was.pages + @classes.layouts[class].pages

  // A new id is only needed if each of the others has a blob, so there are no more ids than blobs.
  prove if @vacant_ids.size == 0 { @groups.size <= @blob_count() } by {
    count_range(@groups, cell => cell is :vacant(_))
    sum_bounds(@groups, cell => cell.group()?.used else 0, 1, 0xffff)
  }

  layout = @classes.layouts[class]
  id = @last_vacated else GroupId(u32(@groups.size))
  if @last_vacated is none {
    @groups.push(:held(Group.new(layout)))
  } else {
    :vacant(next) = replace(edit @groups[Int(id)], :held(Group.new(layout))) else never
    @last_vacated = next
    @vacant_ids = proof_only(@vacant_ids[..@vacant_ids.size - 1])
  }

  @pages += layout.pages
  @rankings[class].add_empty(id, edit @positions)
  id
}

// The claims are written in terms of these definitions, which look at the groups themselves and not
// at the rankings.

spec fn Cell.group(self) -> Group? {
  if self is :held(group) { group } else { none }
}

pub spec fn Pool.group_at(self, id: GroupId) -> Group? { (try @groups.get(Int(id))).group() }

pub spec fn Pool.used(self, id: GroupId) -> Int? { @group_at(id)?.used }

pub spec fn Pool.content(self, place: Place) -> Content? {
  (try @group_at(place.group)).content(place.slot)
}

pub spec fn Pool.differs_only_in(self, place: Place, was: Pool) -> Bool {
  every other: Place { other == place or @content(other) == was.content(other) }
}

pub spec fn Pool.blob_count(self) -> Int { @groups.sum(cell => cell.group()?.used else 0) }

pub spec fn Pool.has_no_empty_group(self) -> Bool {
  every id: GroupId { @used(id) != 0 }
}

pub spec fn Pool.has_room(self, layout: Layout) -> Bool {
  any id: GroupId { @has_room_in(id, layout) }
}

// A group that isn't there yet counts as empty.
pub spec fn Pool.none_with_room_is_fuller(self, chosen: GroupId, layout: Layout) -> Bool {
  every id: GroupId {
    if @has_room_in(id, layout) { (@used(id) else 0) <= (@used(chosen) else 0) }
  }
}

// How many groups of this layout there are, beyond the fewest that their blobs fit in.
pub spec fn Pool.surplus(self, layout: Layout) -> Int {
  groups_with(@groups, layout) - blobs_with(@groups, layout).ceil_div(layout.slots)
}

// The pages of all the surplus groups, which a whole compaction would release.
pub spec fn Pool.reclaimable(self) -> Int { @reclaimable_before(@rankings.size) }

// The same for just the classes before this one, for loops that go through them in order.
pub spec fn Pool.reclaimable_before(self, class: Int) -> Int {
  @classes.layouts[..class.clamp(0, @classes.layouts.size)].sum(
    layout => @surplus(layout) * layout.pages
  )
}

pub spec fn Pool.only_changed_class(self, class: Int, was: Pool) -> Bool {
  identical(@classes, was.classes) and every other, ranking in was.rankings {
    other == class or identical(@rankings.get(other), some(ranking))
  }
}

spec fn Pool.has_room_in(self, id: GroupId, layout: Layout) -> Bool {
  @group_at(id) is some(group) and group.layout == layout and group.used < layout.slots
}

spec fn groups_with(groups: [Cell], layout: Layout) -> Int {
  groups.count(cell => cell.group()?.layout == layout)
}

spec fn blobs_with(groups: [Cell], layout: Layout) -> Int {
  groups.sum(cell => if cell is :held(group) and group.layout == layout { group.used } else { 0 })
}

pub proof fn pages_need_blobs(pool: Pool) {
  require pool.has_no_empty_group()

  claim pool.pages <= pool.blob_count() * group_pages_ceiling
  claim pool.blob_count() <= pool.pages * most_slots
}

pub proof fn reclaimable_is_never_negative(pool: Pool) {
  claim pool.reclaimable() >= 0

  prove every class, layout in pool.classes.layouts {
    pool.surplus(layout) == pool.rankings[class].surplus() and pool.surplus(layout) >= 0
  }
}
