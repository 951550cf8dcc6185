// Merges tens of thousands of undersized chunks, and fails if that's slow.

import chunkplan { Options, plan }
import random
import ./graphs { expect_plan, names, pages_and_shared, timed }

const usual = Options { min_chunk_size: 20_000, allowance: 50_000 }

fn scattered_nodes() {
  var rng = random.new(3)
  nodes = pages_and_shared(edit rng, 2_000, 150, 0)
  pages = names(nodes[..2_000])
  expect_plan(
    timed("scattered nodes", () => plan(nodes, pages, usual)),
    65_347,
    8_459_314_949_253_570_397,
  )

  strict = timed("with no allowance", () => plan(nodes, pages, Options { ..usual, allowance: 0 }))
  if strict != plan(nodes, pages) { panic("a merge was free") }
}

fn linked_libraries() {
  var rng = random.new(4)
  nodes = pages_and_shared(edit rng, 2_000, 10, 5)
  pages = names(nodes[..2_000])
  expect_plan(
    timed("linked libraries", () => plan(nodes, pages, usual), 90s),
    43_807,
    9_870_267_094_715_195_857,
  )
}

fn main() {
  scattered_nodes()
  linked_libraries()
}
