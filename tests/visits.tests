// Compares plans for many small graphs with the model.

import chunkplan { Node, Options, Plan, ahead_lists, plan, run_lists }
import random
import ./model { expect_ahead_lists_hold, expect_rules_hold, expect_runs_hold, needs_of }
import ./sketch { with_some_eager }

data App { nodes: List<Node>, entry_points: List<Text> }

// Only the first six nodes can be entries, which keeps the number of visits small.
fn random_app(edit rng: random.Rng) -> App {
  count = 1 + rng.below(14)
  entry_count = min(count, 6)
  var nodes = List.filled_by(count, n => Node { name: "n{n}", size: rng.below(10) })
  for _ in 0..rng.below(3 * count) {
    // Most links lead from a possible entry to a later node, so that entries share some of them.
    from = rng.below(if rng.below(3) == 0 { count } else { entry_count })
    lowest = if rng.below(8) == 0 { 0 } else { min(entry_count, count - 1) }
    nodes[from].immediate.push("n{lowest + rng.below(count - lowest)}")
  }

  for _ in 0..rng.below(14) {
    from = rng.below(if rng.below(3) == 0 { count } else { entry_count })
    nodes[from].deferred.push("n{rng.below(entry_count)}")
  }

  App { nodes, entry_points: List.filled_by(1 + rng.below(3), _ => "n{rng.below(entry_count)}") }
}

// Shuffles the nodes, the entry points and each node's links.
fn App.shuffle(edit self, edit rng: random.Rng, keeps_immediate_order: Bool = false) {
  rng.shuffle(edit @nodes)
  rng.shuffle(edit @entry_points)
  for edit node in @nodes {
    if not keeps_immediate_order { rng.shuffle(edit node.immediate) }
    rng.shuffle(edit node.deferred)
  }
}

fn random_options(edit rng: random.Rng, app: App) -> Options {
  var options = Options { min_chunk_size: rng.below(25), allowance: rng.below(20) }
  for entry in app.entry_points + app.nodes.flat_map(node => node.deferred) {
    if rng.below(6) == 0 { options.allowances[entry] = rng.below(30) }
  }

  options
}

// No load list has grown, and at least one request is saved for each merge.
fn expect_shorter_load_lists(merged: Plan, unmerged: Plan) {
  for at, entry in merged.entries { expect entry.loads.size <= unmerged.entries[at].loads.size }

  saved =
    unmerged.entries.sum(entry => entry.loads.size) - merged.entries.sum(entry => entry.loads.size)
  expect saved >= unmerged.chunks.size - merged.chunks.size
}

test "every graph of three nodes keeps the rules" {
  set_time_limit(120s)
  names: List<Text> = ["a", "b", "c"]
  entry_points = names[..each(1, 2)]
  options = Options { min_chunk_size: each(0, 2, 3), allowance: each(0, 1, 2) }

  // Each pair of nodes has no link, an immediate one or a deferred one.
  for shape in 0..3.pow(6) {
    var nodes = names.map(name => Node { name, size: 1 }), digits = shape
    for edit node in nodes {
      for target in names.filter(name => name != node.name) {
        if digits % 3 == 1 { node.immediate.push(target) }
        if digits % 3 == 2 { node.deferred.push(target) }
        digits /= 3
      }
    }

    expect_rules_hold(nodes, entry_points, options, plan(nodes, entry_points, options))
  }
}

test "without merging, no entry loads a node that it doesn't need" (seed: u64) {
  var rng = random.new(seed)
  app = random_app(edit rng)
  planned = plan(app.nodes, app.entry_points)
  expect_rules_hold(app.nodes, app.entry_points, Options {}, planned)

  for entry in planned.entries {
    needs = needs_of(app.nodes, entry.name)
    expect entry.loads.all(chunk => planned.chunks[chunk].nodes.all(name => needs.has(name)))
  }
}

test "merging keeps the rules, and only joins chunks for the sake of an undersized one" {
  set_time_limit(120s)
  var rng = random.new(1)
  for _ in 0..5000 {
    app = random_app(edit rng)
    options = random_options(edit rng, app)
    planned = plan(app.nodes, app.entry_points, options)
    expect_rules_hold(app.nodes, app.entry_points, options, planned)

    unmerged = plan(app.nodes, app.entry_points)
    expect_shorter_load_lists(planned, unmerged)
    for chunk in planned.chunks {
      parts = unmerged.chunks.filter(part => part.nodes.any(name => chunk.nodes.has(name)))
      expect parts.flat_map(part => part.nodes).sorted() == chunk.nodes
      expect parts.count(part => part.size >= options.min_chunk_size) <= 1
    }
  }
}

test "with eager nodes, merging keeps the rules, and the grouping before it is the same" {
  set_time_limit(120s)
  var rng = random.new(2)
  for _ in 0..5000 {
    app = random_app(edit rng)
    options = random_options(edit rng, app)
    marked = with_some_eager(edit rng, app.nodes)
    planned = plan(marked, app.entry_points, options)
    expect_rules_hold(marked, app.entry_points, options, planned)

    unmerged = plan(marked, app.entry_points)
    expect_shorter_load_lists(planned, unmerged)

    unmarked = plan(app.nodes, app.entry_points)
    expect unmerged.entries == unmarked.entries
    expect unmerged.chunks.map(chunk => chunk.nodes) == unmarked.chunks.map(chunk => chunk.nodes)
  }
}

test "the order of the nodes, links and entry points doesn't change the plan" (seed: u64) {
  var rng = random.new(seed)
  var app = random_app(edit rng)
  options = random_options(edit rng, app)
  planned = plan(app.nodes, app.entry_points, options)

  app.shuffle(edit rng)
  expect plan(app.nodes, app.entry_points, options) == planned
}

test "every visit runs just what it needs, once that's loaded and its links have run" {
  set_time_limit(120s)
  var rng = random.new(3)
  for _ in 0..3000 {
    app = random_app(edit rng)
    nodes = with_some_eager(edit rng, app.nodes)
    planned = plan(nodes, app.entry_points, random_options(edit rng, app))
    expect_runs_hold(nodes, app.entry_points, planned, run_lists(nodes, app.entry_points))
  }
}

test "only the order of the immediate links changes a run list" (seed: u64) {
  var rng = random.new(seed)
  var app = random_app(edit rng)
  lists = run_lists(app.nodes, app.entry_points)

  app.shuffle(edit rng, keeps_immediate_order: true)
  shuffled = run_lists(app.nodes, app.entry_points)
  for node in app.nodes { expect shuffled.get(node.name) == lists.get(node.name) }
}

test "every visit's ahead lists keep their budget, and load nothing in vain or eager" {
  set_time_limit(120s)
  var rng = random.new(4)
  for _ in 0..3000 {
    app = random_app(edit rng)
    nodes = with_some_eager(edit rng, app.nodes)
    lists = ahead_lists(nodes, app.entry_points, random_options(edit rng, app))
    expect_ahead_lists_hold(nodes, app.entry_points, lists, rng.below(40))
  }
}

test "the order of the nodes, links and entry points doesn't change an ahead list" (seed: u64) {
  var rng = random.new(seed)
  var app = random_app(edit rng)
  lists = ahead_lists(app.nodes, app.entry_points)

  app.shuffle(edit rng)
  shuffled = ahead_lists(app.nodes, app.entry_points)
  budget = rng.below(40)
  for node in app.nodes {
    expect shuffled.get(node.name, budget) == lists.get(node.name, budget)
  }
}
