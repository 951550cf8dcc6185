// Plans pages that share a large core with many links, and fails if that's slow.

import chunkplan { Node, ahead_lists, plan, run_lists }
import random
import ./graphs { names, numbered, timed }

const core_size = 98_000

// Each node needs the one before it, and 29 more of the earlier ones. Each page needs the last.
fn one_long_row() {
  var rng = random.new(5), core = numbered("core", core_size, 100)
  for n in 1..core_size {
    core[n].immediate = List.filled_by(29, _ => "core{rng.below(n)}")
    core[n].immediate.push("core{n - 1}")
  }

  var pages = numbered("page", 2_000, 100)
  for edit page in pages { page.immediate.push("core{core_size - 1}") }
  (nodes, entry_points) = (pages + core, names(pages))

  planned = timed("one long row", () => plan(nodes, entry_points))
  if planned.chunks.size != 2_001 { panic("the core isn't one chunk") }
  if planned.entries.any(
    entry => (entry.loads.size, entry.size, entry.extra) != (2, 9_800_100, 0)
  ) {
    panic("a page has the wrong load list")
  }

  _ = timed("its run lists", () => run_lists(nodes, entry_points))
  _ = timed("its ahead lists", () => ahead_lists(nodes, entry_points))
}

// Which nodes of the core a node's links are drawn from.
type Reach = earlier | just_before | either_side | anywhere

fn Reach.draw(self, edit rng: random.Rng, from: Size) -> Int {
  match self {
    :earlier => rng.below(from + 1)
    :just_before => max(from - rng.below(40), 0)
    :either_side => (from + 20 - rng.below(41)).clamp(0, core_size - 1)
    :anywhere => rng.below(core_size)
  }
}

// The names are shuffled, so that their order says nothing of the links. Each page needs its own
// few nodes, and links that lead both ways make cycles as long as the core.
fn drawn_core(edit rng: random.Rng, reach: Reach) {
  var core = numbered("core", core_size, 100)
  rng.shuffle(edit core)
  core_names = names(core)
  link_count = 20 + rng.below(11)
  for n, edit node in core {
    node.immediate = List.filled_by(link_count, _ => core_names[reach.draw(edit rng, n)])
    if n > 0 { node.immediate.push(core_names[n - 1]) }
  }

  var pages = numbered("page", 2_000 + rng.below(2_000), 100)
  for edit page in pages {
    page.immediate = List.filled_by(1 + rng.below(5), _ => core_names[rng.below(core_size)])
  }

  nodes = pages + core
  shape = "{pages.size} pages, and {link_count} links {reach.name}"
  _ = timed(shape, () => plan(nodes, names(pages)))
}

fn main() {
  one_long_row()

  var rng = random.new(1)
  for reach in Reach.all { drawn_core(edit rng, reach) }
}
