// A few scattered pages that are treated as one run of bytes, and cut into equal slots.

import ./layout { Layout, longest_group, page_size }

// Each page is an allocation of its own, so nothing depends on two pages being adjacent.
type Page = Box<[u8; page_size]>

// A taken slot knows its owner, so that compaction can say whose blob it has moved. The free slots
// form a linked list.
type Slot = taken(u32) | free(u16)

pub type Group {
  // These are inline, and not in a List, to save a cache miss on each read.
  pages: [Page?; longest_group],
  slots: List<Slot>,
  pub readonly slot_size: u16,
  pub readonly used: u16,
  first_free: u16,  // This is slots.size if the group is full.
}

pub fn Group.new(layout: Layout) -> Group {
  claim result.page_count() == layout.pages

  var pages: [Page?; longest_group] = [none; longest_group]
  for i in 0..layout.pages { pages[i] = Box.of([u8(0); page_size]) }
  slots = List.filled_by(layout.slots, i => Slot.free(u16(i + 1)))
  Group { pages, slots, slot_size: u16(layout.slot_size), used: 0, first_free: 0 }
}

pub fn Group.page_count(self) -> Size { @pages.count(page => page is not none) }

// Takes a free slot, which there must be, and returns its number.
pub fn Group.occupy(edit self, owner: u32) -> u16 {
  slot = @first_free
  :free(next) = @slots[slot] else panic("the free list has only free slots")
  @slots[slot] = :taken(owner)
  @first_free = next
  @used += 1
  slot
}

pub fn Group.vacate(edit self, slot: u16) {
  @slots[slot] = :free(@first_free)
  @first_free = slot
  @used -= 1
}

pub fn Group.owner(self, slot: u16) -> u32? {
  if @slots[slot] is :taken(owner) { owner } else { none }
}

// Copies a blob to the start of a slot.
pub fn Group.write(edit self, slot: u16, blob: [u8]) {
  require blob.size <= @slot_size

  claim every i in 0..blob.size { @byte_at(@slot_start(slot) + i) == blob[i] }
  claim @changed_only(old self, @slot_start(slot), blob.size)
  claim @page_count() == (old self).page_count()

  @write_at(@start_of(slot), blob)
}

// Fills the buffer from the start of a slot.
pub fn Group.read(self, slot: u16, edit buffer: [u8]) {
  require buffer.size <= @slot_size

  claim every i in 0..buffer.size { @byte_at(@slot_start(slot) + i) == buffer[i] }

  span = span_at(@start_of(slot), buffer.size)
  buffer[..span.head].copy_from(@page(span.page)[span.offset..span.offset + span.head])
  if span.tail > 0 {
    buffer[span.head..].copy_from(@page(span.page + 1)[..span.tail])
  }
}

// Copies a whole slot from another group, page to page. Either slot may cross a boundary.
pub fn Group.copy_slot(edit self, slot: u16, source: Group, source_slot: u16) {
  require source.slot_size == @slot_size

  claim every i in 0..@slot_size {
    @byte_at(@slot_start(slot) + i) == source.byte_at(source.slot_start(source_slot) + i)
  }

  claim @changed_only(old self, @slot_start(slot), @slot_size)
  claim @page_count() == (old self).page_count()

  start = @start_of(slot)
  span = span_at(source.start_of(source_slot), @slot_size)
  @write_at(start, source.page(span.page)[span.offset..span.offset + span.head])
  if span.tail > 0 {
    @write_at(start + span.head, source.page(span.page + 1)[..span.tail])
  }
}

fn Group.start_of(self, slot: u16) -> Size { Int(slot) * @slot_size }

fn Group.write_at(edit self, start: Size, bytes: [u8]) {
  claim every i in 0..bytes.size { @byte_at(start + i) == bytes[i] }
  claim @changed_only(old self, start, bytes.size)
  claim @page_count() == (old self).page_count()

  span = span_at(start, bytes.size)
  @page(span.page)[span.offset..span.offset + span.head].copy_from(bytes[..span.head])
  if span.tail > 0 {
    @page(span.page + 1)[..span.tail].copy_from(bytes[span.head..])
  }
}

fn Group.page(self, index: Size) -> edit [u8; page_size] {
  edit page = @pages[index] else panic("every slot lies within its group's pages")
  page.value
}

// Where a blob lies: `head` bytes at an offset in one page, and `tail` at the start of the next. No
// slot is larger than a page, so a blob never reaches a third.
data Span { page: Size, offset: Size, head: Size, tail: Size }

fn span_at(start: Size, size: Size) -> Span {
  offset = start % page_size
  head = min(size, page_size - offset)
  Span { page: start / page_size, offset, head, tail: size - head }
}

// The claims above see a group as one run of bytes, by these definitions.

spec fn Group.slot_start(self, slot: Int) -> Int { slot * @slot_size }

spec fn Group.byte_at(self, at: Int) -> u8? {
  if not 0 <= at < longest_group * page_size { return none }
  page = try @pages[at / page_size]
  page.value[at % page_size]
}

spec fn Group.changed_only(self, before: Group, start: Int, size: Int) -> Bool {
  every at: Int {
    start <= at < start + size or @byte_at(at) == before.byte_at(at)
  }
}
