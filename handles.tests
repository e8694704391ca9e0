const somewhere = Place { group: GroupId(0), slot: 0 }

test "a steady turnover of blobs needs no more entries" {
  var handles = HandleTable.new()
  for _ in 0..1000 { _ = handles.remove(handles.insert(1, somewhere)) }
  expect handles.entries.size == 1
}

// No generated test would get this far, so it starts just short of the limit.
test "an entry is retired before its generation can wrap around" {
  var handles = HandleTable {
    entries: [Entry { generation: last_generation - 2, link: no_entry, slot: 0, size: 0 }],
    last_vacated: 0,
    vacant: proof_only([0]),
    capacity: most_entries,
  }

  last = handles.insert(1, somewhere)
  expect last.index == 0 and handles.remove(last) is not none
  expect handles.insert(1, somewhere).index == 1 and handles.get(last) is none
}

test "a retired entry still counts against the capacity" {
  var handles = HandleTable {
    entries: [Entry { generation: last_generation - 2, link: no_entry, slot: 0, size: 0 }],
    last_vacated: 0,
    vacant: proof_only([0]),
    capacity: 1,
  }

  expect handles.next_index() == 0
  _ = handles.remove(handles.insert(1, somewhere))
  expect handles.next_index() is none
}

test "a handle from before the table was cleared never leads to a later blob" {
  var handles = HandleTable.new(), earlier = List<Handle>()
  for _ in 0..3 {
    handle = handles.insert(1, somewhere)
    expect handle.index == 0 and not earlier.has(handle)
    for gone in earlier {
      expect handles.get(gone) is none and handles.remove(gone) is none
    }

    expect handles.get(handle) is not none
    earlier.push(handle)
    handles.clear()
  }
}

test "clearing gives a retired entry's place back, with all of its generations" {
  var handles = HandleTable {
    entries: [Entry { generation: last_generation, link: no_entry, slot: 0, size: 0 }],
    capacity: 1,
  }

  expect handles.next_index() is none
  handles.clear()
  expect handles.insert(1, somewhere).generation == 1 and handles.next_index() is none
}

test "the handles run out before the epoch can wrap around, and clearing still works" {
  var handles = HandleTable { capacity: most_entries, epoch: last_epoch - 1 }
  last = handles.insert(1, somewhere)
  for _ in 0..2 {
    handles.clear()
    expect handles.next_index() is none and handles.get(last) is none
  }
}
