// Owns all the groups. It finds a slot for each blob, and takes and releases pages to suit.

import ./classes { SizeClasses }
import ./group { Group }
import ./layout { GroupLength, page_size }
import ./ranking { GroupId, Positions, Ranking }

pub data Place { group: GroupId, slot: u16 }

pub type Pool {
  classes: SizeClasses,
  rankings: List<Ranking>,  // The groups of each class.
  groups: List<Group?>,
  vacant_ids: List<GroupId> = [],
  positions: Positions = [],
  pub readonly pages: Size = 0,
}
  claim @pages == @groups.sum(group => group?.page_count() else 0)
  claim every id in @vacant_ids { Int(id) < @groups.size and @groups[Int(id)] is none }
  claim every i in 0..@vacant_ids.size {
    every j in 0..i { @vacant_ids[i] != @vacant_ids[j] }
  }

pub fn Pool.new(max_group_pages: GroupLength) -> Pool {
  classes = SizeClasses.new(max_group_pages)
  rankings = classes.layouts.map(layout => Ranking.new(layout.slots))
  Pool { classes, rankings, groups: [] }
}

// Copies a blob into the fullest group that has room for it, or else into a new one.
pub fn Pool.store(edit self, blob: [u8], owner: u32) -> Place {
  require blob.size <= page_size

  class = @classes.class_for(blob.size)
  group = @rankings[class].fullest_with_room() else { @add_group(class) }
  place = @occupy(class, group, owner)
  @group(group).write(place.slot, blob)
  place
}

// Fills the buffer from the start of a slot.
pub fn Pool.read(self, place: Place, edit buffer: [u8]) {
  @group(place.group).read(place.slot, edit buffer)
}

// Frees a slot, and releases its group's pages if no other slot there is taken.
pub fn Pool.free(edit self, place: Place) {
  edit group = @group(place.group)
  group.vacate(place.slot)
  used = group.used
  class = @classes.class_for(group.slot_size)
  @rankings[class].demote(place.group, used, edit @positions)
  if used == 0 { _ = @remove_sparsest(class) }
}

// Returns how many pages a compaction would release now.
pub fn Pool.reclaimable_pages(self) -> Size {
  var pages: Size = 0
  for class, ranking in @rankings {
    pages += ranking.spare_groups() * @classes.layouts[class].pages
  }

  pages
}

// Empties the sparsest groups into the fullest, and returns how many pages that released. It calls
// `on_move` with the owner and the new place of each blob that it moves.
pub fn Pool.compact(edit self, on_move: fn(u32, Place)) -> Size {
  claim result == old @pages - @pages

  var released: Size = 0
  for class in 0..@rankings.size {
    for _ in 0..@rankings[class].spare_groups() {
      source = @remove_sparsest(class)
      @move_blobs(class, source, on_move)
      released += source.page_count()
    }
  }

  released
}

// Copies the blobs of a spare group into the other groups of its class.
fn Pool.move_blobs(edit self, class: Size, source: Group, on_move: fn(u32, Place)) {
  for i in 0..@classes.layouts[class].slots {
    slot = u16(i)
    owner = source.owner(slot) else continue
    group = @rankings[class].fullest_with_room()
      else panic("the other groups have room for a spare one's blobs")

    place = @occupy(class, group, owner)
    @group(group).copy_slot(place.slot, source, slot)
    on_move(owner, place)
  }
}

fn Pool.group(self, id: GroupId) -> edit Group {
  @groups[Int(id)] else panic("a released group's id isn't kept")
}

// Takes a slot in a group, which has to be the fullest in its class that has room.
fn Pool.occupy(edit self, class: Size, id: GroupId, owner: u32) -> Place {
  edit group = @group(id)
  slot = group.occupy(owner)
  used = group.used
  @rankings[class].promote(used)
  Place { group: id, slot }
}

fn Pool.add_group(edit self, class: Size) -> GroupId {
  id = @vacant_ids.pop() else {
    @groups.push(none)
    GroupId(u32(@groups.size - 1))
  }

  layout = @classes.layouts[class]
  @groups[Int(id)] = Group.new(layout)
  @pages += layout.pages
  @rankings[class].add_empty(id, edit @positions)
  id
}

// Takes out a class's sparsest group. Its pages are released when the result is dropped.
fn Pool.remove_sparsest(edit self, class: Size) -> Group {
  id = @rankings[class].remove_sparsest()
  group = @groups[Int(id)].take() else panic("a released group's id isn't kept")
  @pages -= group.page_count()
  @vacant_ids.push(id)
  group
}
