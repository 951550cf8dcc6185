// Merges tens of thousands of undersized chunks, and fails if that's slow.

import chunkplan { Options, plan }
import random
import ./graphs { Opening, expect_plan, link_pages, names, pages_and_shared, timed }

const usual = Options { min_chunk_size: 20_000, allowance: 50_000 }

fn scattered_nodes() {
  var rng = random.new(3)
  nodes = pages_and_shared(edit rng, 2_000, 150, 0)
  pages = names(nodes[..2_000])
  expect_plan(
    timed("scattered nodes", () => plan(nodes, pages, usual)),
    65_347,
    8_459_314_949_253_570_397,
  )

  strict = timed("with no allowance", () => plan(nodes, pages, Options { ..usual, allowance: 0 }))
  if strict != plan(nodes, pages) { panic("a merge was free") }
}

fn linked_libraries() {
  var rng = random.new(4)
  nodes = pages_and_shared(edit rng, 2_000, 10, 5)
  pages = names(nodes[..2_000])
  expect_plan(
    timed("linked libraries", () => plan(nodes, pages, usual), 90s),
    43_807,
    9_870_267_094_715_195_857,
  )
}

// An allowance may run out at once, or never.
fn drawn_graph(edit rng: random.Rng, opening: Opening) {
  (page_count, needs) = (1_000 + rng.below(1_000), 60 + rng.below(90))
  var nodes = pages_and_shared(edit rng, page_count, needs, 0)
  if rng.below(2) == 0 {
    for edit node in nodes { node.is_eager = rng.below(10) == 0 }
  }

  entry_points = link_pages(edit rng, edit nodes, page_count, opening)

  options = Options { min_chunk_size: 5_000 + rng.below(30_000), allowance: 1_000 << rng.below(16) }
  shape =
    "{page_count} pages {opening.name}, needing {needs} each, with {options.allowance} allowed"
  _ = timed(shape, () => plan(nodes, entry_points, options))
}

fn main() {
  scattered_nodes()
  linked_libraries()

  var rng = random.new(1)
  for opening in Opening.all { drawn_graph(edit rng, opening) }
}
