// Measures the most memory that a store with a limit adds to its process, and prints it in bytes.
// A process has only one peak, so each run tries one workload. It needs Linux.
import densestore { GroupLength, Handle, PageCount, Store, page_size }
import io
import random
import ./eviction { ordinary_size, put_newest }

type Workload =
  | ordinary   // Sizes from 30 to 2,800 bytes, with the oldest removed to make room.
  | tiny       // As many blobs as will fit, which makes the tables as large as they can be.
  | refilled   // The same, with the store emptied and filled again.
  | shrinking  // Small sizes in turn, whose tables leave holes in the heap that the next can't use.

const page = [u8(1); page_size]

fn fill(edit store: Store, edit handles: Deque<Handle>, size: Size) {
  loop {
    handles.push_back(store.put(page[..size]) catch :full(_) { return })
  }
}

// Removes nine blobs in ten, at random.
fn thin_out(edit store: Store, edit handles: Deque<Handle>, edit rng: random.Rng) {
  for _ in 0..handles.size {
    handle = handles.pop_front() else panic("each pass takes one of those that were there")
    if rng.below(10) == 0 { handles.push_back(handle) } else { _ = store.remove(handle) }
  }
}

fn run(
  workload: Workload,
  limit: PageCount,
  max_group_pages: GroupLength,
  edit handles: Deque<Handle>,
) {
  var store = Store.new(max_group_pages), rng = random.new(1)
  store.set_page_limit(limit)
  match workload {
    :ordinary => for _ in 0..limit * 15 {
      put_newest(edit store, edit handles, page[..ordinary_size(edit rng)])
    }
    :tiny => fill(edit store, edit handles, 16)
    :refilled => for _ in 0..4 {
      fill(edit store, edit handles, 16)
      store.clear()
      while handles.pop_front() is not none {}
    }
    :shrinking => for _ in 0..3 {
      for steps in reverse 1..33 {
        fill(edit store, edit handles, steps * 16)
        thin_out(edit store, edit handles, edit rng)
      }
    }
  }
}

// The caller's handles aren't the store's memory, so all of this is in use before the measuring.
fn room_for_handles(count: Size) -> Deque<Handle> {
  var store = Store.new(), handles = Deque<Handle>()
  handle = store.put("")
  handles.reserve(count)
  for _ in 0..count * 2 {
    handles.push_back(handle)
    _ = handles.pop_front()
  }

  handles
}

fn status_bytes(field: Str) -> Int {
  status = io.read("/proc/self/status").utf8_lossy()
  line = status.lines().first_where(each => each.starts_with(field)) else panic("Linux has it")
  1024 * (line.words().get(1)?.to_int() else panic("it's a number of KB"))
}

fn usage() -> u8 {
  Log.line("usage: memory ordinary|tiny|refilled|shrinking LIMIT MAX_GROUP_PAGES")
  2
}

pub fn measure() -> u8 {
  [name, pages, group_pages] = Env.args() else return usage()
  workload = Workload.from_name(name) else return usage()
  limit = PageCount.of(pages.to_int() else return usage()) else return usage()
  max_group_pages = GroupLength.of(group_pages.to_int() else return usage()) else return usage()

  smallest = if workload is :ordinary { 512 } else { 16 }
  var handles = room_for_handles(limit * page_size / smallest + 1024)
  before = status_bytes("VmRSS:")
  run(workload, limit, max_group_pages, edit handles)
  Console.print("{status_bytes("VmHWM:") - before}")
  0
}

fn main() -> u8 { measure() }
