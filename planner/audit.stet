// Checks a finished layout against the graph, taking nothing that the planner worked out on trust.

part proofs/audit

import bitset { BitSet }
import ./layout { Layout, LoadList }
import ./network { Network, Weight, reached }
import ./rules

pub fn keeps_rules(graph: Network, allowances: [Weight], layout: Layout) -> Bool {
  claim if result { rules.is_partition(graph, layout) }
  claim if result { rules.is_unreached_exact(graph, layout) }
  claim if result { rules.is_every_route_served(graph, layout) }
  claim if result { rules.is_within_allowances(graph, allowances, layout) }

  places_each_node_once(graph, layout)
    and lists_the_unreached(graph, layout)
    and serves_every_route(graph, layout)
    and keeps_allowances(graph, allowances, layout)
}

fn places_each_node_once(graph: Network, layout: Layout) -> Bool {
  claim if result { rules.is_partition(graph, layout) }

  var places = List.filled(graph.sizes.size, 0)
  for at, chunk in layout.chunks {
    invariant every node in 0..places.size {
      places[node] == layout.chunks[..at].sum(done => rules.occurrences(done, node))
    }

    tally(edit places, chunk)
  }

  tally(edit places, layout.unreached)
  places.all(count => count == 1)
}

fn tally(edit counts: [Int], nodes: [Size]) {
  claim every node in 0..counts.size {
    counts[node] == (old counts)[node] + rules.occurrences(nodes, node)
  }

  for node in nodes { counts[node] += 1 }
}

fn lists_the_unreached(graph: Network, layout: Layout) -> Bool {
  claim if result { rules.is_unreached_exact(graph, layout) }

  needed = graph.needed()
  listed = BitSet.of(layout.unreached)
  for node in 0..graph.sizes.size {
    if listed.has(node) == needed.has(node) { return false }
  }

  true
}

// There are too many routes to try each. It's enough that an entry point counts on nothing, and
// that any other entry counts only on what each of its openers holds.
fn serves_every_route(graph: Network, layout: Layout) -> Bool {
  claim if result { rules.is_every_route_served(graph, layout) }

  if not can_open(layout, graph.starts, BitSet.new()) { return false }

  homes = chunk_of_each_node(graph.sizes.size, layout.chunks)
  for entry, list in layout.load_lists {
    if not is_sound(graph, layout, homes, entry, list) { return false }
  }

  proof sound_entries_serve_routes(graph, layout)
  true
}

// Whether an entry holds all that it needs, and all that the entries which it opens count on.
fn is_sound(graph: Network, layout: Layout, homes: [Size?], entry: Size, list: LoadList) -> Bool {
  proved require are_homes(homes, layout.chunks)
  claim if result { holds_needs(graph, layout, entry, list) }
  claim if result { hands_over(graph, layout, entry, list) }

  var held = BitSet.of(list.chunks)
  held.add_all(list.counts_on)

  needs = reached(graph.immediate, [entry])
  needs.list().all(node => homes[node] is some(chunk) and held.has(chunk))
    and can_open(layout, graph.deferred_targets(needs).list(), held)
}

// Whether each of these entries has a load list, and counts on no more than `held`.
fn can_open(layout: Layout, entries: [Size], held: BitSet) -> Bool {
  entries.all(entry => layout.load_lists.get(entry) is some(list) and held.has_all(list.counts_on))
}

fn chunk_of_each_node(node_count: Size, chunks: [List<Size>]) -> List<Size?> {
  claim are_homes(result, chunks)

  var homes: List<Size?> = List.filled(node_count, none)
  for chunk, nodes in chunks {
    for node in nodes { homes[node] = chunk }
  }

  homes
}

fn keeps_allowances(graph: Network, allowances: [Weight], layout: Layout) -> Bool {
  claim if result { rules.is_within_allowances(graph, allowances, layout) }

  for entry, list in layout.load_lists {
    if list.extra != weigh_extra(graph, layout, entry, list) { return false }
    if list.extra > allowances[entry] { return false }
  }

  true
}

fn weigh_extra(graph: Network, layout: Layout, entry: Size, list: LoadList) -> Int {
  claim result == rules.extra_weight(graph, layout, entry, list)

  needs = reached(graph.immediate, [entry])
  var extra = 0
  for chunk in list.chunks {
    for node in layout.chunks[chunk] {
      if not needs.has(node) { extra += graph.sizes[node] }
    }
  }

  extra
}
