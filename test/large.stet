// Plans large applications of several shapes, gets their run lists, and fails if that's slow.

import chunkplan { Node, Options, plan, run_lists }
import random
import ./graphs { draw_shared, link_as_tree, link_by_menu, names, numbered, popular_shared, timed }

const screen_count = 2_000

// Each screen has 40 nodes of its own, and draws on 20,000 shared ones, some of which are popular.
// Nothing opens the screens yet.
fn application() -> List<Node> {
  var rng = random.new(1)
  var nodes = numbered("screen", screen_count, 500) + popular_shared(edit rng, 20_000)
  for screen in 0..screen_count {
    for part in 0..39 {
      name = "part{screen}.{part}"
      immediate = List.filled_by(rng.below(2), _ => draw_shared(edit rng, 20_000))
      nodes.push(Node { name, size: 1 + rng.below(1_000), immediate })
      nodes[screen].immediate.push(name)
    }
  }

  nodes
}

fn check_plan(shape: Str, nodes: [Node], entry_points: [Text], allowance: Size) {
  options = Options { min_chunk_size: 20_000, allowance }
  planned = timed(shape, () => plan(nodes, entry_points, options))
  if planned.chunks.sum(chunk => chunk.nodes.size) + planned.unreached.size != nodes.size {
    panic("a node is lost or repeated")
  }

  if planned.entries.size != screen_count { panic("a screen has no plan") }
  if planned.entries.any(entry => entry.extra > allowance) { panic("an allowance is exceeded") }
}

// Gets the run list of every screen, and returns how many names they have together.
fn count_runs(nodes: [Node], entry_points: [Text]) -> Int {
  lists = run_lists(nodes, entry_points)
  var total = 0
  for n in 0..screen_count {
    list = lists.get("screen{n}") else panic("a screen has no run list")
    if list.last() != "screen{n}" { panic("a screen doesn't run last") }
    total += list.size
  }

  total
}

// Every screen needs the same 50,000 nodes, so the run lists are far larger than the graph.
fn one_large_library(screens: [Text]) {
  count = 50_000
  var nodes = numbered("lib", count, 1)
  for n in 1..count { nodes[n - 1].immediate.push("lib{n}") }
  nodes.append(screens.map(name => Node { name, size: 1, immediate: ["lib0"] }))

  check_plan("one large library", nodes, screens, 0)
  if timed("its run lists", () => count_runs(nodes, screens)) != screen_count * (count + 1) {
    panic("a node isn't run")
  }
}

fn main() {
  nodes = application()
  screens = names(nodes[..screen_count])
  check_plan("separate pages", nodes, screens, 50_000)
  check_plan("separate pages, no allowance", nodes, screens, 0)
  _ = timed("its run lists", () => count_runs(nodes, screens))

  var styled = copy nodes
  for n in 0..styled.size by 10 { styled[n].is_eager = true }
  check_plan("separate pages, with eager nodes", styled, screens, 50_000)

  var tree = copy nodes
  link_as_tree(edit tree[..screen_count], 8)
  check_plan("a tree of screens", tree, screens[..1], 50_000)

  var chain = copy nodes
  link_as_tree(edit chain[..screen_count], 1)
  check_plan("a chain of levels", chain, screens[..1], 50_000)
  _ = timed("its run lists", () => count_runs(chain, screens[..1]))

  var menu = copy nodes
  link_by_menu(edit menu, screen_count)
  check_plan("a menu on every screen", menu, screens[..1], 50_000)

  one_large_library(screens)
}
