import ./compaction { compact }
import ./handles { Handle, HandleTable }
import ./layout { layout_for }

// Four of these fit in a group of three pages.
const blob: List<u8> = List.filled(3072, u8(7))

fn Pool.fill(edit self, count: Size) -> List<Place> {
  List.filled_by(count, owner => @store(blob, u32(owner)))
}

// Counts the pages themselves, and not the pool's record of them.
fn Pool.pages_really_held(self) -> Int {
  @groups.sum(cell => if cell is :held(group) { group.page_count() } else { 0 })
}

test "pages are taken when every slot is, and released with a group's last blob" {
  var pool = Pool.new(8)
  places = pool.fill(4)
  expect pool.pages == 3
  fifth = pool.store(blob, 4)
  expect pool.pages == 6 and pool.pages_really_held() == 6

  for place in places[1..] { pool.free(place) }
  expect pool.pages == 6
  pool.free(places[0])
  expect pool.pages == 3 and pool.pages_really_held() == 3
  pool.free(fifth)
  expect pool.pages == 0 and pool.pages_really_held() == 0
}

test "a blob goes into the fullest group that has room" {
  var pool = Pool.new(8)
  places = pool.fill(12)
  for i in [0, 1, 4, 8, 9, 10] { pool.free(places[i]) }
  expect pool.fill(4).map(place => place.group) == [4, 0, 0, 8].map(i => places[i].group).list()
}

test "sizes with the same layout share a group" {
  var pool = Pool.new(8)
  expect pool.store(blob, 0).group == pool.store(blob[..3000], 1).group
}

test "every size is stored in a group of its own layout" {
  max_group_pages = each(1..9)
  var pool = Pool.new(max_group_pages)
  zeros = [u8(0); page_size]
  for size in 0..=page_size {
    place = pool.store(zeros[..size], 0)
    layout = layout_for(size, max_group_pages)
    expect pool.pages == layout.pages
    expect pool.groups[Int(place.group)] is :held(group) and group.slot_size == layout.slot_size
    pool.free(place)
  }

  expect pool.groups.size == 1  // Each group took the id of the one before.
}

unique type Filled { pool: Pool, handles: HandleTable, kept: List<Handle> }

// Stores blobs of which four fit in a group of three pages, and then removes some of them.
fn Filled.new(count: Size, removed: [Int]) -> Filled {
  var pool = Pool.new(8), handles = HandleTable.new(), kept = List<Handle>()
  all = List.filled_by(count, owner => handles.insert(3072, pool.store([u8(7); 3072], u32(owner))))
  for i, handle in all {
    if not removed.has(i) {
      kept.push(handle)
    } else if handles.remove(handle) is some(entry) {
      pool.free(entry.place())
    }
  }

  Filled { pool, handles, kept }
}

fn Filled.places(self) -> List<Place> { @kept.filter_map(handle => @handles.get(handle)?.place()) }

test "compaction empties the sparsest group into the fullest ones that have room" {
  var filled = Filled.new(12, [0, 1, 4, 8, 9, 10])
  places = filled.places()
  expect places.map(place => Int(place.group)) == [0, 0, 1, 1, 1, 2]
  expect compact(edit filled.pool, edit filled.handles) == 3
  expect filled.pool.pages == 6 and filled.pool.pages_really_held() == 6
  expect filled.places() == places[..5] + [Place { group: GroupId(1), slot: 0 }]
}

test "compaction moves nothing unless that releases a group" {
  var filled = Filled.new(8, [0, 1, 4])
  places = filled.places()
  expect compact(edit filled.pool, edit filled.handles) == 0 and filled.places() == places
}
