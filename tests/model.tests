// A slow and plain reading of the spec, which shares no code with the planner. It plays out every
// visit that a user could make to a small application.

import chunkplan { AheadLists, Node, Options, Plan, RunLists, Weight }

// An entry being opened, and the entries that were opened earlier in the same visit.
data Opening { entry: Text, earlier: List<Text> }

fn node_named(nodes: [Node], name: Str) -> Node {
  nodes.first_where(node => node.name == name) else panic("there's no node named {name}")
}

pub fn needs_of(nodes: [Node], entry: Str) -> List<Text> {
  var needs: List<Text> = [entry], at = 0
  while at < needs.size {
    for target in node_named(nodes, needs[at]).immediate { needs.push_unique(target) }
    at += 1
  }

  needs
}

// A visit begins at an entry point. Then any node that it has needed so far may open an entry.
fn every_opening(nodes: [Node], entry_points: [Text]) -> List<Opening> {
  var openings = List<Opening>(), played = Set<List<Text>>(), at = 0
  for entry in entry_points { openings.push(Opening { entry, earlier: [] }) }

  while at < openings.size {
    var opened = copy openings[at].earlier
    opened.push_unique(openings[at].entry)
    opened.sort()
    at += 1
    if not played.add(opened) { continue }

    running = opened.flat_map(entry => needs_of(nodes, entry))
    for entry in Set.of(running.flat_map(name => node_named(nodes, name).deferred)) {
      openings.push(Opening { entry, earlier: opened })
    }
  }

  openings
}

// The nodes that these entries' load lists bring in.
fn loaded_by(plan: Plan, entries: [Text]) -> List<Text> {
  lists = plan.entries.filter(entry => entries.has(entry.name))
  lists.flat_map(entry => entry.loads).flat_map(chunk => plan.chunks[chunk].nodes)
}

fn weigh(nodes: [Node], names: [Text]) -> Int { names.sum(name => node_named(nodes, name).size) }

// The entries that load a chunk.
fn loaders_of(plan: Plan, chunk: Int) -> List<Text> {
  plan.entries.filter(entry => entry.loads.has(chunk)).map(entry => entry.name)
}

// Whether every visit has loaded a chunk by the time that it opens this entry.
fn is_certain(plan: Plan, openings: [Opening], entry: Str, chunk: Int) -> Bool {
  loaders = loaders_of(plan, chunk)
  openings.all(opening => opening.entry != entry or opening.earlier.any(name => loaders.has(name)))
}

// Whether some entry that loads `host` would have a shorter load list, were `guest` joined to it.
fn saves_a_request(plan: Plan, openings: [Opening], host: Int, guest: Int) -> Bool {
  plan.entries.filter(entry => entry.loads.has(host)).any(entry => {
    entry.loads.has(guest) or is_certain(plan, openings, entry.name, guest)
  })
}

// Whether each entry that loads `host` could take `guest` too. None can take on an eager one.
fn can_carry(plan: Plan, openings: [Opening], host: Int, guest: Int) -> Bool {
  plan.entries.filter(entry => entry.loads.has(host)).all(entry => {
    entry.loads.has(guest)
      or is_certain(plan, openings, entry.name, guest)
      or (not plan.chunks[guest].is_eager
        and entry.extra + plan.chunks[guest].size <= entry.allowance)
  })
}

pub fn expect_rules_hold(nodes: [Node], entry_points: [Text], options: Options, plan: Plan) {
  openings = every_opening(nodes, entry_points)
  entries = Set.of(openings.map(opening => opening.entry)).keys().sorted()
  expect plan.entries.map(entry => entry.name) == entries

  // Each needed node is in one chunk, and the rest are listed.
  needed = Set.of(entries.flat_map(entry => needs_of(nodes, entry)))
  expect plan.chunks.flat_map(chunk => chunk.nodes).sorted() == needed.keys().sorted()
  expect plan.unreached
    == nodes.map(node => node.name).filter(name => not needed.has(name)).sorted()
  expect plan.chunks.all(chunk => chunk.nodes.size > 0 and chunk.size == weigh(nodes, chunk.nodes))

  eager = nodes.filter(node => node.is_eager).map(node => node.name)
  expect plan.chunks.all(chunk => chunk.is_eager == chunk.nodes.any(name => eager.has(name)))

  // No visit finds anything missing, or has loaded an eager node that it hasn't needed yet.
  for opening in openings {
    opened = opening.earlier + [opening.entry]
    loaded = loaded_by(plan, opened)
    expect needs_of(nodes, opening.entry).filter(name => not loaded.has(name)) == []
    for name in eager {
      expect not loaded.has(name) or opened.any(entry => needs_of(nodes, entry).has(name))
    }
  }

  for entry in plan.entries {
    needs = needs_of(nodes, entry.name)
    loaded = entry.loads.flat_map(chunk => plan.chunks[chunk].nodes)
    expect entry.is_deferred == not entry_points.has(entry.name)
    expect entry.loads == Set.of(entry.loads).keys().sorted()
    expect entry.size == weigh(nodes, loaded)
    expect entry.extra == weigh(nodes, loaded.filter(name => not needs.has(name)))
    expect entry.allowance == (options.allowances.get(entry.name) else options.allowance)
    expect entry.extra <= entry.allowance

    // It loads no chunk in vain.
    for chunk in entry.loads {
      expect plan.chunks[chunk].nodes.any(name => needs.has(name))
      expect not is_certain(plan, openings, entry.name, chunk)
    }
  }

  // No two chunks are loaded by just the same entries.
  loaders = List.filled_by(plan.chunks.size, chunk => loaders_of(plan, chunk))
  expect Set.of(loaders).size == loaders.size

  // No chunk is left undersized while a merge helps, is affordable and isn't barred.
  for small, chunk in plan.chunks {
    if chunk.size >= options.min_chunk_size { continue }
    for other in 0..plan.chunks.size {
      helps = saves_a_request(plan, openings, small, other)
        or saves_a_request(plan, openings, other, small)
      expect other == small
        or not helps
        or not (can_carry(plan, openings, small, other) and can_carry(plan, openings, other, small))
    }
  }
}

fn list_of(lists: RunLists, entry: Str) -> List<Text> {
  lists.get(entry) else panic("{entry} has no run list")
}

pub fn expect_runs_hold(nodes: [Node], entry_points: [Text], plan: Plan, lists: RunLists) {
  openings = every_opening(nodes, entry_points)
  for opening in openings {
    opened = opening.earlier + [opening.entry]
    loaded = loaded_by(plan, opened)
    var ran = Set.of(opening.earlier.flat_map(entry => list_of(lists, entry)))
    for name in list_of(lists, opening.entry) {
      if ran.has(name) { continue }
      expect loaded.has(name)
      expect node_named(nodes, name).immediate
        .all(to => ran.has(to) or needs_of(nodes, to).has(name))
      ran.add(name)
    }

    expect ran == Set.of(opened.flat_map(entry => needs_of(nodes, entry)))
  }

  // Only an entry has a run list, and each node in it is one that some visit hasn't needed before.
  for node in nodes {
    arrivals = openings.filter(opening => opening.entry == node.name)
    expect (lists.get(node.name) is none) == arrivals.is_empty()
    for name in lists.get(node.name) else [] {
      expect arrivals.any(opening => opening.earlier.all(e => not needs_of(nodes, e).has(name)))
    }
  }
}

pub fn expect_ahead_lists_hold(
  nodes: [Node],
  entry_points: [Text],
  lists: AheadLists,
  budget: Weight,
) {
  plan = lists.plan
  openings = every_opening(nodes, entry_points)
  for node in nodes {
    list = lists.get(node.name, budget)
    expect (list is none) == openings.all(opening => opening.entry != node.name)

    chunks = list else continue
    opened = needs_of(nodes, node.name).flat_map(name => node_named(nodes, name).deferred)
    expect weigh(nodes, chunks.flat_map(chunk => plan.chunks[chunk].nodes)) <= budget
    expect Set.of(chunks).size == chunks.size
    for chunk in chunks {
      expect not loaders_of(plan, chunk).has(node.name)
      expect not is_certain(plan, openings, node.name, chunk)
      expect loaders_of(plan, chunk).any(entry => opened.has(entry))
    }
  }

  // A visit that loads every ahead list still has no eager node that it hasn't needed yet.
  for opening in openings {
    opened = opening.earlier + [opening.entry]
    ahead = opened.flat_map(entry => lists.get(entry, budget) else panic("{entry} has no list"))
    for name in ahead.flat_map(chunk => plan.chunks[chunk].nodes) {
      expect not node_named(nodes, name).is_eager
        or opened.any(entry => needs_of(nodes, entry).has(name))
    }
  }
}
