import ./layout { layout_for }

// Four of these fit in a group of three pages.
const blob: List<u8> = List.filled(3072, u8(7))

fn Pool.fill(edit self, count: Size) -> List<Place> {
  List.filled_by(count, owner => @store(blob, u32(owner)))
}

// Counts the pages themselves, and not the pool's record of them.
fn Pool.pages_really_held(self) -> Int { @groups.sum(group => group?.page_count() else 0) }

test "pages are taken when every slot is, and released with a group's last blob" {
  var pool = Pool.new(8)
  places = pool.fill(4)
  expect pool.pages == 3
  fifth = pool.store(blob, 4)
  expect pool.pages == 6 and pool.pages_really_held() == 6

  for place in places[1..] { pool.free(place) }
  expect pool.pages == 6
  pool.free(places[0])
  expect pool.pages == 3 and pool.pages_really_held() == 3
  pool.free(fifth)
  expect pool.pages == 0 and pool.pages_really_held() == 0
}

test "a blob goes into the fullest group that has room" {
  var pool = Pool.new(8)
  places = pool.fill(12)
  for i in [0, 1, 4, 8, 9, 10] { pool.free(places[i]) }
  expect pool.fill(4).map(place => place.group) == [4, 0, 0, 8].map(i => places[i].group).list()
}

test "sizes with the same layout share a group" {
  var pool = Pool.new(8)
  expect pool.store(blob, 0).group == pool.store(blob[..3000], 1).group
}

test "every size is stored in a group of its own layout" {
  max_pages = each(1..9)
  var pool = Pool.new(max_pages)
  zeros = [u8(0); page_size]
  for size in 0..=page_size {
    place = pool.store(zeros[..size], 0)
    layout = layout_for(size, max_pages)
    expect pool.pages == layout.pages and pool.group(place.group).slot_size == layout.slot_size
    pool.free(place)
  }

  expect pool.groups.size == 1  // Each group took the id of the one before.
}

test "compaction empties the sparsest group into the fullest ones that have room" {
  var pool = Pool.new(8), moves = List<(u32, GroupId)>()
  places = pool.fill(12)
  for i in [0, 1, 4, 8, 9, 10] { pool.free(places[i]) }
  expect pool.compact((owner, place) => moves.push((owner, place.group))) == 3
  expect moves == [(u32(11), places[4].group)]
  expect pool.pages == 6 and pool.pages_really_held() == 6
}

test "compaction moves nothing unless that releases a group" {
  var pool = Pool.new(8), moves = 0
  places = pool.fill(8)
  for i in [0, 1, 4] { pool.free(places[i]) }
  expect pool.compact((_, _) => { moves += 1 }) == 0 and moves == 0
}
