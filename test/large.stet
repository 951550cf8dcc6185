// Plans large applications of several shapes, gets their run lists, and prints how long each takes.

import chunkplan { Node, Options, Plan, plan, run_lists }
import random

const screen_count = 2_000

// Each screen has 40 nodes of its own, and draws on 20,000 shared ones, some of which are popular.
// Nothing opens the screens yet.
fn application() -> List<Node> {
  var rng = random.new(1)
  var nodes = List.filled_by(screen_count, n => Node { name: "screen{n}", size: 500 })
  for n in 0..20_000 {
    immediate = List.filled_by(if n == 0 { 0 } else { 2 }, _ => shared(edit rng, n))
    nodes.push(Node { name: "shared{n}", size: 1 + rng.below(4_000), immediate })
  }

  for screen in 0..screen_count {
    for part in 0..39 {
      name = "part{screen}.{part}"
      immediate = List.filled_by(rng.below(2), _ => shared(edit rng, 20_000))
      nodes.push(Node { name, size: 1 + rng.below(1_000), immediate })
      nodes[screen].immediate.push(name)
    }
  }

  nodes
}

fn shared(edit rng: random.Rng, below: Size) -> Text { "shared{rng.below(1 + rng.below(below))}" }

fn timed(shape: Str, nodes: [Node], entry_points: [Text], allowance: Size) -> Plan {
  started = Clock.monotonic()
  planned = plan(nodes, entry_points, Options { min_chunk_size: 20_000, allowance })
  Log.line("{shape}: {planned.chunks.size} chunks in {Clock.monotonic() - started}")

  if planned.chunks.sum(chunk => chunk.nodes.size) + planned.unreached.size != nodes.size {
    panic("a node is lost or repeated")
  }

  if planned.entries.size != screen_count { panic("a screen has no plan") }
  if planned.entries.any(entry => entry.extra > allowance) { panic("an allowance is exceeded") }
  planned
}

// Gets the run list of every screen, and returns how many names they have together.
fn timed_runs(shape: Str, nodes: [Node], entry_points: [Text]) -> Int {
  started = Clock.monotonic()
  lists = run_lists(nodes, entry_points)
  prepared = Clock.monotonic()

  var total = 0
  for n in 0..screen_count {
    list = lists.get("screen{n}") else panic("a screen has no run list")
    if list.last() != "screen{n}" { panic("a screen doesn't run last") }
    total += list.size
  }

  Log.line(
    "{shape}: {prepared - started} to prepare, {Clock.monotonic() - prepared} to list {total} names"
  )
  total
}

// Every screen needs the same 50,000 nodes, so the run lists are far larger than the graph.
fn one_large_library(screens: [Text]) {
  count = 50_000
  var nodes = List.filled_by(count, n => Node { name: "lib{n}", size: 1 })
  for n in 1..count { nodes[n - 1].immediate.push("lib{n}") }
  nodes.append(screens.map(name => Node { name, size: 1, immediate: ["lib0"] }))

  _ = timed("one large library", nodes, screens, 0)
  if timed_runs("one large library", nodes, screens) != screen_count * (count + 1) {
    panic("a node isn't run")
  }
}

fn main() {
  nodes = application()
  screens = List.filled_by(screen_count, n => "screen{n}")
  _ = timed("separate pages", nodes, screens, 50_000)
  _ = timed("separate pages, no allowance", nodes, screens, 0)
  _ = timed_runs("separate pages", nodes, screens)

  var styled = copy nodes
  for n in 0..styled.size by 10 { styled[n].is_eager = true }
  _ = timed("separate pages, with eager nodes", styled, screens, 50_000)

  var tree = copy nodes
  for n in 1..screen_count { tree[(n - 1) / 8].deferred.push(screens[n]) }
  _ = timed("a tree of screens", tree, screens[..1], 50_000)

  var chain = copy nodes
  for n in 1..screen_count { chain[n - 1].deferred.push(screens[n]) }
  _ = timed("a chain of levels", chain, screens[..1], 50_000)
  _ = timed_runs("a chain of levels", chain, screens[..1])

  var menu = nodes + [Node { name: "menu", size: 100, deferred: screens }]
  for n in 0..screen_count { menu[n].immediate.push("menu") }
  _ = timed("a menu on every screen", menu, screens[..1], 50_000)

  one_large_library(screens)
}
