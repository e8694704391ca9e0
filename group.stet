// A few scattered pages that are treated as one run of bytes, and cut into equal slots.

import ./layout { Layout, group_pages_ceiling, page_size }

// Each page is an allocation of its own, so nothing depends on two pages being adjacent.
type Page = Box<[u8; page_size]>

// A taken slot knows its owner, so that compaction can say whose blob it has moved. The free slots
// form a linked list.
type Slot = taken(u32) | free(u16)

pub type Group {
  // These are inline, and not in a List, to save a cache miss on each read.
  pages: [Page?; group_pages_ceiling],
  slots: List<Slot>,
  pub readonly slot_size: u16,
  pub readonly used: u16,
  first_free: u16,  // This is slots.size if the group is full.
  pub readonly layout: ProofOnly<Layout>,
  free_list: ProofOnly<List<Size>>,
}
  // The group really has its layout.
  claim @slot_size == @layout.slot_size and @slots.size == @layout.slots
  claim every i in 0..group_pages_ceiling { (@pages[i] is not none) == (i < @layout.pages) }

  // The links go through as many free slots as there are, and through none twice.
  claim @used == @slots.count(slot => slot is :taken(_))
  claim @used + @free_list.size == @slots.size
  claim @free_list.all_distinct(slot => slot)
  claim @free_list.size == 0 or @free_list[0] == @first_free
  claim every i, slot in @free_list {
    @slots.get(slot) is some(:free(next))
      and (i + 1 == @free_list.size or next == @free_list[i + 1])
  }

pub fn Group.new(layout: Layout) -> Group {
  claim result.layout == layout and result.used == 0
  claim every slot: u16 { result.content(slot) is none }

  var pages: [Page?; group_pages_ceiling] = [none; group_pages_ceiling]
  for i in 0..layout.pages { pages[i] = Box.of([u8(0); page_size]) }
  slots = List.filled_by(layout.slots, i => Slot.free(u16(i + 1)))
  Group {
    pages,
    slots,
    slot_size: u16(layout.slot_size),
    used: 0,
    first_free: 0,
    layout: proof_only(layout),
    free_list: proof_only(range_list(0, layout.slots)),
  }
}

pub fn Group.page_count(self) -> Size {
  claim result == @layout.pages

  @pages.count(page => page is not none)
}

// Takes a free slot, and returns its number.
pub fn Group.occupy(edit self, owner: u32) -> u16 {
  proved require @used < @layout.slots
  claim (old self).content(result) is none and @content(result)?.owner == owner
  claim @used == old @used + 1 and @differs_only_in(result, old self)

  slot = @first_free
  :free(next) = @slots[slot] else never
  @slots[slot] = :taken(owner)
  @first_free = next
  @free_list = proof_only(@free_list[1..])
  @used += 1
  slot
}

pub fn Group.vacate(edit self, slot: u16) {
  proved require @content(slot) is not none
  claim @content(slot) is none
  claim @used == old @used - 1 and @differs_only_in(slot, old self)

  @slots[slot] = :free(@first_free)
  @first_free = slot
  @free_list = proof_only([Size(slot)] + @free_list)
  @used -= 1
}

pub fn Group.owner(self, slot: u16) -> u32? {
  proved require slot < @layout.slots
  claim result == @content(slot)?.owner
  claim @used_from(slot) == @used_from(slot + 1) + Int(result is not none)

  if @slots[slot] is :taken(owner) { owner } else { none }
}

// Copies a blob to the start of a slot.
pub fn Group.write(edit self, slot: u16, blob: [u8]) {
  require blob.size <= @slot_size

  proved require slot < @layout.slots
  claim every i in 0..blob.size { @byte_at(@slot_start(slot) + i) == blob[i] }
  claim @changed_only(old self, @slot_start(slot), blob.size)
  claim @bytes(slot)[..blob.size] == blob
  claim @content(slot)?.owner == (old self).content(slot)?.owner
  claim @used == old @used and @differs_only_in(slot, old self)

  spec before = self
  @write_at(@start_of(slot), blob)
  proof other_slots_are_kept(before, self, slot, blob.size)
}

// Fills the buffer from the start of a slot.
pub fn Group.read(self, slot: u16, edit buffer: [u8]) {
  require buffer.size <= @slot_size

  proved require slot < @layout.slots
  claim every i in 0..buffer.size { @byte_at(@slot_start(slot) + i) == buffer[i] }
  claim buffer == @bytes(slot)[..buffer.size]

  span = span_at(@start_of(slot), buffer.size)
  buffer[..span.head].copy_from(@page(span.page)[span.offset..span.offset + span.head])
  if span.tail > 0 {
    buffer[span.head..].copy_from(@page(span.page + 1)[..span.tail])
  }
}

// Copies a whole slot from another group, page to page. Either slot may cross a boundary.
pub fn Group.copy_slot(edit self, slot: u16, source: Group, source_slot: u16) {
  require source.slot_size == @slot_size

  proved require slot < @layout.slots and source_slot < source.layout.slots
  claim every i in 0..@slot_size {
    @byte_at(@slot_start(slot) + i) == source.byte_at(source.slot_start(source_slot) + i)
  }

  claim @changed_only(old self, @slot_start(slot), @slot_size)
  claim @bytes(slot) == source.bytes(source_slot)
  claim @content(slot)?.owner == (old self).content(slot)?.owner
  claim @used == old @used and @differs_only_in(slot, old self)

  spec before = self
  proof slot_is_inside(self, slot)
  proof slot_is_inside(source, source_slot)
  start = @start_of(slot)
  span = span_at(source.start_of(source_slot), @slot_size)
  @write_at(start, source.page(span.page)[span.offset..span.offset + span.head])
  if span.tail > 0 {
    @write_at(start + span.head, source.page(span.page + 1)[..span.tail])
  }

  proof other_slots_are_kept(before, self, slot, @slot_size)
}

fn Group.start_of(self, slot: u16) -> Size { Int(slot) * @slot_size }

fn Group.write_at(edit self, start: Size, bytes: [u8]) {
  proved require bytes.size <= page_size and start < @layout.pages * page_size
  proved require start + bytes.size <= @layout.pages * page_size
  claim every i in 0..bytes.size { @byte_at(start + i) == bytes[i] }
  claim @changed_only(old self, start, bytes.size)

  span = span_at(start, bytes.size)
  edit first = @pages[span.page] else never
  first.value[span.offset..span.offset + span.head].copy_from(bytes[..span.head])
  if span.tail > 0 {
    edit second = @pages[span.page + 1] else never
    second.value[..span.tail].copy_from(bytes[span.head..])
  }
}

fn Group.page(self, index: Size) -> [u8] {
  proved require index < @layout.pages

  page = @pages[index] else never
  page.value
}

// Where a blob lies: `head` bytes at an offset in one page, and `tail` at the start of the next. No
// slot is larger than a page, so a blob never reaches a third.
data Span { page: Size, offset: Size, head: Size, tail: Size }

fn span_at(start: Size, size: Size) -> Span {
  offset = start % page_size
  head = min(size, page_size - offset)
  Span { page: start / page_size, offset, head, tail: size - head }
}

// What a taken slot holds. Its bytes go on to the end of the slot, past those of the blob.
pub spec data Content { owner: u32, bytes: List<u8>, layout: Layout }

pub spec fn Group.content(self, slot: Int) -> Content? {
  :taken(owner) = try @slots.get(slot) else return none
  Content { owner, bytes: @bytes(slot), layout: @layout }
}

pub spec fn Group.bytes(self, slot: Int) -> [u8] { bytes_in(@pages, @slot_start(slot), @slot_size) }

// How many slots are taken, from this one on.
pub spec fn Group.used_from(self, slot: Int) -> Int {
  @slots[slot.clamp(0, @slots.size)..].count(each => each is :taken(_))
}

pub spec fn Group.differs_only_in(self, slot: Int, before: Group) -> Bool {
  @layout == before.layout
    and every other: u16 { other == slot or @content(other) == before.content(other) }
}

// The claims above see a group as one run of bytes, by these definitions.

spec fn Group.slot_start(self, slot: Int) -> Int { slot * @slot_size }

spec fn Group.byte_at(self, at: Int) -> u8? { byte_in(@pages, at) }

spec fn bytes_in(pages: [Page?; group_pages_ceiling], start: Int, size: u16) -> [u8] {
  opaque

  claim result.size == size
  claim every i in 0..size { result[i] == (byte_in(pages, start + i) else 0) }

  range_list(0, size).map(i => byte_in(pages, start + i) else 0)
}

spec fn byte_in(pages: [Page?; group_pages_ceiling], at: Int) -> u8? {
  if not 0 <= at < group_pages_ceiling * page_size { return none }
  page = try pages[at / page_size]
  page.value[at % page_size]
}

spec fn Group.changed_only(self, before: Group, start: Int, size: Int) -> Bool {
  every at: Int {
    start <= at < start + size or @byte_at(at) == before.byte_at(at)
  }
}

proof fn slot_is_inside(group: Group, slot: u16) {
  require slot < group.layout.slots

  claim group.slot_start(slot) + group.slot_size <= group.layout.pages * page_size
}

// Slots don't overlap.
proof fn other_slots_are_kept(before: Group, after: Group, slot: u16, size: Int) {
  require after.layout == before.layout and after.slots == before.slots
  require size <= after.slot_size and after.changed_only(before, after.slot_start(slot), size)

  claim after.differs_only_in(slot, before)
}
