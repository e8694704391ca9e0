// Maps each handle to where its blob is now, so that a blob can move while its handle stays the
// same.

import ./group { Content }
import ./layout { BlobSize, page_size }
import ./pool { Place, Pool }
import ./ranking { GroupId }

// An entry that reaches this generation isn't used again in its epoch, since starting over would
// revive its old handles.
const last_generation: u32 = 0xffff_fffe

// For the same reason, a table that reaches this epoch has no handles left. That takes centuries,
// where a u32 could run out within hours.
const last_epoch: u64 = 0xffff_ffff_ffff_ffff

// The last u32 is left out, so that a count of blobs or groups fits in one too.
pub const most_entries: u32 = 0xffff_ffff

// Ends the list of vacant entries. No entry has this index.
const no_entry = most_entries

// Refers to a blob. Nothing ties it to one store, so use it only with the store that it came from.
pub type Handle { index: u32, generation: u32, epoch: u64 }
  claim @generation % 2 == 1

pub Handle is Equal

// The generation goes up on each insert and each removal, so it's odd while the entry is in use. A
// Place's fields are spelled out because its padding would make this 16 bytes and not 12.
pub type Entry {
  generation: u32,
  link: u32,  // The blob's group, or the next vacant entry if this one is vacant.
  slot: u16,
  pub readonly size: u16,
}

pub fn Entry.place(self) -> Place { Place { group: GroupId(@link), slot: @slot } }

// The vacant entries are linked through themselves, so that a removal needs no memory.
pub type HandleTable {
  entries: List<Entry> = [],
  last_vacated: u32 = no_entry,
  vacant: ProofOnly<List<u32>> = proof_only([]),  // In the order that they were vacated.
  pub readonly capacity: u32,

  // Dropping the entries forgets their generations, so it begins a new epoch. Starting the new ones
  // above the highest generation would let one busy entry use up all the others.
  pub readonly epoch: u64 = 0,
}
  claim @entries.size <= @capacity
  claim @epoch < last_epoch or @entries.size == 0
  claim every entry in @entries {
    entry.generation <= last_generation and entry.size <= page_size
  }

  // The list has each vacant entry once, and no others.
  claim every index in @vacant { index < @entries.size and @entries[index].is_vacant() }
  claim @vacant.all_distinct(index => index)
  claim @vacant.size == @entries.count(entry => entry.is_vacant())

  // The links go back through that list.
  claim @last_vacated == (@vacant.last() else no_entry)
  claim every i, index in @vacant {
    @entries.get(index)?.link == (@vacant.get(i - 1) else no_entry)
  }

// Only tests pass a smaller capacity, so that they can reach it.
pub fn HandleTable.new(capacity: u32 = most_entries) -> HandleTable {
  claim result.capacity == capacity and result.live_count() == 0 and result.live_bytes() == 0
  claim every index: u32 { result.generation(index) == 0 }

  HandleTable { capacity }
}

// Returns the index of the entry that `insert` will use, or none if they're all used up.
pub fn HandleTable.next_index(self) -> u32? {
  claim result == @first_vacant() and (result is none) == @is_used_up()
  claim if result is some(index) { @live(index) is none and @live_count() < @capacity }
  claim never allocates

  if @last_vacated != no_entry { return @last_vacated }
  if @entries.size < @capacity and @epoch < last_epoch { u32(@entries.size) } else { none }
}

pub fn HandleTable.insert(edit self, size: BlobSize, place: Place) -> Handle {
  spec was = old self

  proved require not @is_used_up()
  claim was.first_vacant() == result.owner() and @differs_only_in(result.owner(), was)
  claim @has_issued(result) and not was.has_issued(result)
  claim @get(result) is some(entry) and entry.size == size and entry.place() == place
  claim @live_count() == was.live_count() + 1 and @live_bytes() == was.live_bytes() + size

  var index = @last_vacated
  if index == no_entry {
    index = u32(@entries.size)
    @entries.push(Entry { generation: 0, link: no_entry, slot: 0, size: 0 })
  } else {
    @last_vacated = @entries[index].link
    @vacant = proof_only(@vacant[..@vacant.size - 1])
  }

  generation = @entries[index].generation + 1
  @entries[index] = Entry { generation, link: u32(place.group), slot: place.slot, size: u16(size) }
  Handle { index, generation, epoch: @epoch }
}

pub fn HandleTable.get(self, handle: Handle) -> Entry? {
  claim if result is some(found) { @live(handle.owner()) == found }

  if handle.epoch != @epoch { return none }
  entry = try @entries.get(handle.index)
  if entry.generation == handle.generation { entry } else { none }
}

pub fn HandleTable.remove(edit self, handle: Handle) -> Entry? {
  spec was = old self

  claim result == was.get(handle) and @differs_only_in(handle.owner(), was)
  claim if result is some(removed) {
    @live(handle.owner()) is none
      and @live_count() == was.live_count() - 1
      and @live_bytes() == was.live_bytes() - removed.size
  } else {
    identical(self, was)
  }

  entry = try @get(handle)
  @entries[handle.index].generation += 1
  if entry.generation + 1 < last_generation {
    @entries[handle.index].link = @last_vacated
    @last_vacated = handle.index
    @vacant = proof_only(@vacant + [handle.index])
  }

  entry
}

// Removes every entry, and gives back the table's memory. No earlier handle is ever valid again.
pub fn HandleTable.clear(edit self) {
  spec was = old self

  claim @capacity == was.capacity and @live_count() == 0 and @live_bytes() == 0
  claim @entries.size == 0 and was.epoch <= @epoch <= was.epoch + 1
  claim every handle: Handle { not was.has_issued(handle) or @has_issued(handle) }

  if @entries.is_empty() { return }
  self = HandleTable { capacity: @capacity, epoch: @epoch + 1 }
}

// Records that the blob of the entry at this index has moved.
pub fn HandleTable.relocate(edit self, index: u32, place: Place) {
  proved require @live(index) is not none
  claim @place_of(index) == place and @differs_only_in(index, old self)
  claim @only_moved_since(old self)

  edit entry = @entries[index]
  entry.link = u32(place.group)
  entry.slot = place.slot
}

// The claims are written in terms of these definitions.

// The index of a handle's entry, which is how its blob's slot names it.
pub spec fn Handle.owner(self) -> u32 { @index }

spec fn Entry.is_live(self) -> Bool { @generation % 2 == 1 }

// An entry is retired once it has held 2^31 - 1 blobs, at two generations each. This doesn't name
// last_generation, so that it checks that constant too.
spec fn Entry.is_vacant(self) -> Bool { not @is_live() and @generation / 2 < (1 << 31) - 1 }

// The entry at this index, if it has a blob.
pub spec fn HandleTable.live(self, index: u32) -> Entry? {
  entry = try @entries.get(index)
  if entry.is_live() { entry } else { none }
}

pub spec fn HandleTable.generation(self, index: u32) -> Int {
  @entries.get(index)?.generation else 0
}

pub spec fn HandleTable.first_vacant(self) -> u32? {
  @vacant.last() else {
    if @entries.size < @capacity and not @has_no_epoch_left() { u32(@entries.size) } else { none }
  }
}

pub spec fn HandleTable.live_count(self) -> Int { @entries.count(entry => entry.is_live()) }

pub spec fn HandleTable.live_bytes(self) -> Int {
  claim 0 <= result <= page_size * @entries.size

  @entries.sum(entry => if entry.is_live() { entry.size } else { 0 })
}

// Whether this handle has been returned, even if its blob has been removed since. Every handle of
// an earlier epoch counts as returned.
pub spec fn HandleTable.has_issued(self, handle: Handle) -> Bool {
  handle.epoch < @epoch
    or (handle.epoch == @epoch and handle.generation <= @generation(handle.index))
}

// This doesn't name last_epoch, so that it checks that constant too.
spec fn HandleTable.has_no_epoch_left(self) -> Bool { @epoch == u64.max_value() }

// Whether the epochs have run out, or every entry that there's room for has a blob or is retired.
pub spec fn HandleTable.is_used_up(self) -> Bool {
  @has_no_epoch_left()
    or (@entries.size == @capacity and every entry in @entries { not entry.is_vacant() })
}

// Whether no other entry has changed, and this one hasn't gone back or skipped a generation.
pub spec fn HandleTable.differs_only_in(self, index: u32, was: HandleTable) -> Bool {
  @epoch == was.epoch
    and 0 <= @generation(index) - was.generation(index) <= 1
    and every other: u32 {
      other == index or @entries.get(other) == was.entries.get(other)
    }
}

// Whether nothing has changed but where the blobs are.
pub spec fn HandleTable.only_moved_since(self, was: HandleTable) -> Bool {
  @capacity == was.capacity
    and @epoch == was.epoch
    and @first_vacant() == was.first_vacant()
    and @live_count() == was.live_count()
    and @live_bytes() == was.live_bytes()
    and every index: u32 {
      @generation(index) == was.generation(index) and @live(index)?.size == was.live(index)?.size
    }
}

// Whether each blob is where it was, unless its group is no longer in the pool.
pub spec fn HandleTable.only_moved_released_groups(self, was: HandleTable, pool: Pool) -> Bool {
  every owner: u32 {
    if was.place_of(owner) is some(from) and pool.used(from.group) is not none {
      @place_of(owner) == from
    }
  }
}

// If this called Entry.place, a program that says `must not panic` couldn't rely on `matches`.
pub spec fn HandleTable.place_of(self, index: u32) -> Place? {
  entry = try @live(index)
  Place { group: GroupId(entry.link), slot: entry.slot }
}

// What's in the slot that a live entry points to.
pub spec fn HandleTable.content(self, index: u32, pool: Pool) -> Content? {
  pool.content(try @place_of(index))
}

// Whether each live entry points to a slot that it owns, and each taken slot has such an entry.
pub spec fn HandleTable.matches(self, pool: Pool) -> Bool {
  (every index: u32 {
    @live(index) is none or @content(index, pool)?.owner == index
  })
    and every place: Place {
      if pool.content(place) is some(content) { @place_of(content.owner) == place }
    }
}
