// Plans pages that share a large core with many links, and fails if that's slow.

import chunkplan { Node, ahead_lists, plan, run_lists }
import random
import ./graphs { names, numbered, timed }

const core_size = 98_000

// Each node needs the one before it, and 29 more of the earlier ones. Each page needs the last.
fn one_long_row() {
  var rng = random.new(5), core = numbered("core", core_size, 100)
  for n in 1..core_size {
    core[n].immediate = List.filled_by(29, _ => "core{rng.below(n)}")
    core[n].immediate.push("core{n - 1}")
  }

  var pages = numbered("page", 2_000, 100)
  for edit page in pages { page.immediate.push("core{core_size - 1}") }
  (nodes, entry_points) = (pages + core, names(pages))

  planned = timed("one long row", () => plan(nodes, entry_points))
  if planned.chunks.size != 2_001 { panic("the core isn't one chunk") }
  if planned.entries.any(
    entry => (entry.loads.size, entry.size, entry.extra) != (2, 9_800_100, 0)
  ) {
    panic("a page has the wrong load list")
  }

  _ = timed("its run lists", () => run_lists(nodes, entry_points))
  _ = timed("its ahead lists", () => ahead_lists(nodes, entry_points))
}

fn main() { one_long_row() }
