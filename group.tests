import random
import ./layout { layout_for }

test "a blob that crosses a boundary is split between two pages" {
  var group = Group.new(layout_for(3072))
  group.write(1, List.filled(1024, u8(1)) + List.filled(2000, u8(2)))
  expect group.page(0)[..] == List.filled(3072, u8(0)) + List.filled(1024, u8(1))
  expect group.page(1)[..] == List.filled(2000, u8(2)) + List.filled(2096, u8(0))
}

test "every slot of every layout keeps its own bytes" {
  var rng = random.new(1), layouts = Set<Layout>()
  for max_group_pages in 1..=8 {
    for size in 16..=4096 by 16 { layouts.add(layout_for(size, max_group_pages)) }
  }

  for layout in layouts {
    var group = Group.new(layout), buffer = List.filled(layout.slot_size, u8(0))
    expect group.page_count() == layout.pages
    blobs = List.filled_by(layout.slots, _ => rng.bytes(layout.slot_size))
    for slot, blob in blobs { group.write(u16(slot), blob) }
    for slot, blob in blobs {
      group.read(u16(slot), edit buffer)
      expect buffer == blob
    }
  }
}

test "a slot has one owner at a time, and a vacated one is used again" (picks: List<u8>) {
  var group = Group.new(layout_for(3072)), owners: List<u32?> = [none, none, none, none]
  for turn, pick in picks {
    slot = u16(pick % 4)
    if owners[slot] is none {
      taken = group.occupy(u32(turn))
      expect owners[taken] is none
      owners[taken] = u32(turn)
    } else {
      group.vacate(slot)
      owners[slot] = none
    }

    expect List.filled_by(4, i => group.owner(u16(i))) == owners
    expect group.used == owners.count(owner => owner is not none)
  }
}

test "a slot is copied whole, wherever either one is split" {
  layout = layout_for(each(2100, 3072, 3600))
  var rng = random.new(1), buffer = List.filled(layout.slot_size, u8(0))
  var source = Group.new(layout), target = Group.new(layout)
  for from in 0..layout.slots {
    blob = rng.bytes(layout.slot_size)
    source.write(u16(from), blob)
    for to in reverse 0..layout.slots { target.copy_slot(u16(to), source, u16(from)) }
    for to in 0..layout.slots {
      target.read(u16(to), edit buffer)
      expect buffer == blob
    }
  }
}
