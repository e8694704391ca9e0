// Maps each handle to where its blob is now, so that a blob can move while its handle stays the
// same.

import ./pool { Place }
import ./ranking { GroupId }

// An entry that reaches this generation is never used again, since starting over would revive its
// old handles.
const last_generation: u32 = 0xffff_fffe

// Refers to a blob. Nothing ties it to one store, so use it only with the store that it came from.
pub type Handle { index: u32, generation: u32 }

pub Handle is Equal

// The generation goes up on each insert and each removal, so it's odd while the entry is in use. A
// Place's fields are spelled out because its padding would make this 16 bytes and not 12.
pub type Entry { generation: u32, group: GroupId, slot: u16, pub readonly size: u16 }

pub fn Entry.place(self) -> Place { Place { group: @group, slot: @slot } }

pub type HandleTable { entries: List<Entry>, vacant: List<u32> }

pub fn HandleTable.new() -> HandleTable { HandleTable { entries: [], vacant: [] } }

// Calls `store` with the index of a vacant entry, and records the place that it returns. If every
// index is used up, it returns none and doesn't call `store`.
pub fn HandleTable.insert(edit self, size: u16, store: fn(u32) -> Place) -> Handle? {
  index = @vacant.pop() else { try @add_entry() }
  Place { group, slot } = store(index)
  generation = @entries[index].generation + 1
  @entries[index] = Entry { generation, group, slot, size }
  Handle { index, generation }
}

// The last u32 is left out, so that a count of blobs or groups fits in one too.
fn HandleTable.add_entry(edit self) -> u32? {
  count = try u32.of(@entries.size + 1)
  @entries.push(Entry { generation: 0, group: GroupId(0), slot: 0, size: 0 })
  count - 1
}

pub fn HandleTable.get(self, handle: Handle) -> Entry? {
  entry = try @entries.get(handle.index)
  if entry.generation == handle.generation { entry } else { none }
}

pub fn HandleTable.remove(edit self, handle: Handle) -> Entry? {
  entry = try @get(handle)
  @entries[handle.index].generation += 1
  if entry.generation + 1 < last_generation { @vacant.push(handle.index) }
  entry
}

// Records that the blob of the entry at this index has moved.
pub fn HandleTable.relocate(edit self, index: u32, place: Place) {
  edit entry = @entries[index]
  entry.group = place.group
  entry.slot = place.slot
}

pub spec fn HandleTable.is_used_up(self) -> Bool {
  @vacant.size == 0 and @entries.size >= 0xffff_ffff
}
