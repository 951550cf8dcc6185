// Compares whole plans, run lists and ahead lists with the plain planner's, for applications with
// few entries and with many.

import chunkplan { Node, Options, Weight, ahead_lists, plan, run_lists }
import random
import ./plain { plain_ahead_lists, plain_plan, plain_run_lists }
import ./sketch { with_some_eager }

// The first `screen_count` nodes are screens. Most are opened by an earlier one, so that routes are
// long, and some links lead back. The other nodes are shared, and the first of those are popular.
fn random_nodes(edit rng: random.Rng, screen_count: Size) -> List<Node> {
  shared_count = 1 + rng.below(screen_count + 4)
  count = screen_count + shared_count
  var nodes = List.filled_by(count, n => Node { name: "n{n}", size: rng.below(12) })
  for screen in 1..screen_count {
    opener = rng.below(screen)
    if rng.below(20) > 0 { nodes[opener].deferred.push("n{screen}") }

    // Both screens need this node, though often only the opener has to load it.
    if rng.below(3) == 0 {
      name = "n{nodes.size}"
      nodes.push(Node { name, size: rng.below(12) })
      nodes[opener].immediate.push(name)
      nodes[screen].immediate.push(name)
    }
  }

  for _ in 0..rng.below(screen_count) {
    nodes[rng.below(count)].deferred.push("n{rng.below(screen_count)}")
  }

  for _ in 0..rng.below(3 * count) {
    shared = screen_count + rng.below(1 + rng.below(shared_count))
    from = rng.below(if rng.below(4) == 0 { count } else { screen_count })
    nodes[from].immediate.push("n{if rng.below(30) == 0 { rng.below(count) } else { shared }}")
  }

  nodes
}

// Compares the plans with merging and without, and then with eager nodes. Returns how many entries
// there were.
fn expect_same_plans(edit rng: random.Rng, screen_count: Size) -> Size {
  nodes = random_nodes(edit rng, screen_count)
  var entry_points = List.filled_by(rng.below(screen_count), _ => "n{rng.below(screen_count)}")
  if rng.below(2) == 0 { entry_points.truncate(2) }
  entry_points.push("n0")

  var options = Options { min_chunk_size: rng.below(30), allowance: rng.below(30) }
  for entry in entry_points + nodes.flat_map(node => node.deferred) {
    if rng.below(6) == 0 { options.allowances[entry] = rng.below(60) }
  }

  planned = plan(nodes, entry_points, options)
  expect planned == plain_plan(nodes, entry_points, options)
  expect plan(nodes, entry_points) == plain_plan(nodes, entry_points, Options {})

  marked = with_some_eager(edit rng, nodes)
  expect plan(marked, entry_points, options) == plain_plan(marked, entry_points, options)
  planned.entries.size
}

test "a plan of any seed is the plain planner's" (seed: u64) {
  var rng = random.new(seed)
  _ = expect_same_plans(edit rng, 1 + rng.below(20))
}

test "plans with a few entries are the plain planner's" {
  set_time_limit(120s)
  var rng = random.new(1)
  for round in 0..1500 { _ = expect_same_plans(edit rng, 1 + round % 12) }
}

// A set of entries takes another word of bits for each 64.
test "plans with many entries are the plain planner's" {
  set_time_limit(120s)
  screen_count = each(30, 60, 66, 70, 80, 100, 135, 150, 300)
  var rng = random.new(u64(screen_count))
  expect expect_same_plans(edit rng, screen_count) > screen_count * 3 / 4
}

// A chunk with many loaders has its charge worked out in another way.
test "plans with nested libraries are the plain planner's" {
  set_time_limit(120s)
  var rng = random.new(1), nodes = List<Node>()
  pages = List.filled_by(100, n => "page{n}")
  for n, page in pages {
    nodes.push(Node { name: page, size: rng.below(12), immediate: ["lib{n}"] })
    nodes.push(Node { name: "lib{n}", size: rng.below(12), immediate: ["lib{max(n - 1, 0)}"] })
  }

  options = Options { min_chunk_size: 20, allowance: each(0, 10, 100) }
  expect plan(nodes, pages, options) == plain_plan(nodes, pages, options)

  marked = with_some_eager(edit rng, nodes)
  expect plan(marked, pages, options) == plain_plan(marked, pages, options)
}

// With hundreds of chunks, most partners are ruled out by their sizes, their loaders' room or an
// estimate. Few sizes make many ties, which none of that may change.
test "plans with many scattered nodes are the plain planner's" {
  set_time_limit(120s)
  (allowance, opener_count) = (each(2, 12, 1_000), each(0, 3, 25))
  var rng = random.new(u64(allowance + opener_count))
  var nodes = List.filled_by(200, n => Node { name: "n{n}", size: rng.below(4) })
  var entry_points = List<Text>()
  for page in 0..25 {
    nodes[page].immediate = List.filled_by(25, _ => "n{25 + rng.below(1 + rng.below(175))}")
    if page == 0 or opener_count == 0 {
      entry_points.push("n{page}")
    } else {
      nodes[rng.below(min(page, opener_count))].deferred.push("n{page}")
    }
  }

  if each(false, true) { nodes = with_some_eager(edit rng, nodes) }
  options = Options { min_chunk_size: 10, allowance }
  expect plan(nodes, entry_points, options) == plain_plan(nodes, entry_points, options)
}

fn add_menus(edit rng: random.Rng, edit nodes: List<Node>, screen_count: Size) {
  for menu in 0..4 {
    name = "menu{menu}"
    deferred = List.filled_by(rng.below(screen_count), _ => "n{rng.below(screen_count)}")
    nodes.push(Node { name, size: rng.below(12), deferred })
    for _ in 0..1 + rng.below(12) { nodes[rng.below(screen_count)].immediate.push(name) }
  }
}

// Routes are kept in one way for a few links, in another for many, and in a third if those are
// shared.
test "plans with menus of every size are the plain planner's" {
  set_time_limit(120s)
  screen_count = each(8, 12, 20, 40, 280)
  var rng = random.new(u64(screen_count))
  for _ in 0..300 / screen_count {
    var nodes = random_nodes(edit rng, screen_count)
    add_menus(edit rng, edit nodes, screen_count)

    options = Options { min_chunk_size: rng.below(30), allowance: rng.below(30) }
    expect plan(nodes, ["n0", "n1"], options) == plain_plan(nodes, ["n0", "n1"], options)
  }
}

// An entry only shares a few menus, and its own links are kept by how many others have them too.
test "plans with many menus on each screen are the plain planner's" {
  set_time_limit(120s)
  screen_count = each(12, 20, 40, 100)
  var rng = random.new(u64(screen_count))
  for _ in 0..200 / screen_count {
    var nodes = random_nodes(edit rng, screen_count)
    for n in 0..12 { nodes.push(Node { name: "dialog{n}", size: rng.below(12) }) }
    for menu in 0..30 {
      name = "menu{menu}"
      deferred = List.filled_by(rng.below(12), _ => "dialog{rng.below(12)}")
      nodes.push(Node { name, size: rng.below(12), deferred })
      for _ in 0..rng.below(screen_count) { nodes[rng.below(screen_count)].immediate.push(name) }
    }

    expect plan(nodes, ["n0", "n1"]) == plain_plan(nodes, ["n0", "n1"], Options {})
  }
}

test "run lists are the plain planner's" {
  set_time_limit(120s)
  screen_count = each(1, 2, 3, 5, 8, 12, 30, 70, 150)
  var rng = random.new(u64(screen_count))
  for _ in 0..300 / screen_count {
    var nodes = with_some_eager(edit rng, random_nodes(edit rng, screen_count))

    // These links make more cycles, and more entries that need each other.
    for _ in 0..rng.below(nodes.size) {
      nodes[rng.below(nodes.size)].immediate.push("n{rng.below(nodes.size)}")
    }

    entry_points: List<Text> = ["n0", "n{rng.below(screen_count)}"]
    lists = run_lists(nodes, entry_points)
    plain = plain_run_lists(nodes, entry_points)
    for node in nodes { expect lists.get(node.name) == plain.get(node.name) }
  }
}

// With 64 entries or more, a chunk's loaders are kept in one way if they're few, and else another.
test "ahead lists are the plain planner's" {
  set_time_limit(120s)
  screen_count = each(1, 2, 3, 5, 8, 12, 30, 70, 150, 280)
  var rng = random.new(u64(screen_count))
  for round in 0..max(600 / screen_count, 4) {
    var nodes = random_nodes(edit rng, screen_count)
    if round % 2 == 1 { add_menus(edit rng, edit nodes, screen_count) }
    if round % 4 > 1 { nodes = with_some_eager(edit rng, nodes) }

    entry_points: List<Text> = ["n0", "n{rng.below(screen_count)}"]
    options = Options { min_chunk_size: rng.below(2) * rng.below(30), allowance: rng.below(30) }
    budgets = Map.of(nodes, node => (node.name, Weight(rng.below(1 << rng.below(13)))))
    lists = ahead_lists(nodes, entry_points, options)
    plain = plain_ahead_lists(nodes, entry_points, options, budgets)
    expect lists.plan == plan(nodes, entry_points, options)
    for name, budget in budgets { expect lists.get(name, budget) == plain.get(name) }
  }
}
