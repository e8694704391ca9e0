// Measures how much of its limit a full store fills with blobs, for each longest group length. Its
// arguments are the limits to try. With none, it prints README.md's table.
import densestore { GroupLength, Handle, PageCount, Store, page_size }
import random
import ./eviction { ordinary_size, put_newest }

const usual_limits = [64, 128, 256, 512, 1024, 2048, 4096, 8192, 16384]
const samples = 100_000

// Returns the percentage of the limit that holds blobs' bytes, on average and rounded down.
fn percent_filled(limit: PageCount, max_group_pages: GroupLength) -> Int {
  var store = Store.new(max_group_pages), handles = Deque<Handle>(), rng = random.new(1)
  page = [u8(1); page_size]
  store.set_page_limit(limit)

  // A page holds about three blobs, so this fills the store and replaces all of them twice.
  for _ in 0..limit * 9 {
    put_newest(edit store, edit handles, page[..ordinary_size(edit rng)])
  }

  var total = 0
  for _ in 0..samples {
    put_newest(edit store, edit handles, page[..ordinary_size(edit rng)])
    total += store.stored_bytes
  }

  100 * (total / samples) / (limit * page_size)
}

fn main() -> u8 {
  var limits = List<Int>()
  for arg in Env.args() {
    if arg.to_int() is some(limit) and limit >= 8 {
      limits.push(limit)
    } else {
      Log.line("usage: fill [LIMIT...], with at least 8 pages in each")
      return 2
    }
  }

  if limits.is_empty() { limits.extend(usual_limits) }
  Console.print("| Limit | Groups of 1 | Up to 2 | 3 | 4 | 5 | 6 | 7 | 8 |\n|-|-|-|-|-|-|-|-|-|")
  for limit in limits {
    cells = List.filled_by(8, i => "{percent_filled(limit, i + 1)}%")
    Console.print("| {limit.with_commas()} | {cells.join(" | ")} |")
  }

  0
}
