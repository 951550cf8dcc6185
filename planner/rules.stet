// What a layout has to satisfy, in terms of the graph alone. Only claims use these. They're a
// step on the way to ../rules.stet, which says the same of a Plan.

import ./layout { Layout }
import ./network { Network, Weight, has_link, is_reached }
import ./walking { are_in_link_order }

// Each node is in one chunk or is listed as unreached, and appears nowhere else.
pub spec fn is_partition(graph: Network, layout: Layout) -> Bool {
  every node in 0..graph.sizes.size {
    layout.chunks.sum(chunk => occurrences(chunk, node)) + occurrences(layout.unreached, node) == 1
  }
}

pub spec fn occurrences(nodes: [Size], node: Int) -> Int { nodes.count(each => each == node) }

pub spec fn is_ascending(numbers: [Size]) -> Bool {
  every later, number in numbers {
    every at in 0..later { numbers[at] < number }
  }
}

// The nodes that are listed as unreached are just those that no links lead to from an entry point.
pub spec fn is_unreached_exact(graph: Network, layout: Layout) -> Bool {
  every node in 0..graph.sizes.size {
    (any listed in layout.unreached { listed == node }) == not is_used(graph, node)
  }
}

pub spec fn is_used(graph: Network, node: Int) -> Bool {
  is_reached(graph.links(), graph.starts, node)
}

pub spec fn is_entry(graph: Network, node: Int) -> Bool {
  (any start in graph.starts { start == node }) or any from: Int {
    is_used(graph, from) and has_link(graph.deferred, from, node)
  }
}

pub spec fn needs(graph: Network, entry: Size, node: Int) -> Bool {
  is_reached(graph.immediate, [entry], node)
}

pub spec fn opens(graph: Network, entry: Size, next: Size) -> Bool {
  any node: Int {
    needs(graph, entry, node) and has_link(graph.deferred, node, next)
  }
}

// A route lists entries in the order that they're opened. Each is an entry point, or is opened by
// one that came before it.
pub spec fn is_route(graph: Network, route: [Size]) -> Bool {
  every at in 0..route.size {
    graph.starts.has(route[at]) or any earlier in 0..at { opens(graph, route[earlier], route[at]) }
  }
}

pub spec fn loads_chunk(layout: Layout, entry: Size, chunk: Int) -> Bool {
  layout.load_lists.get(entry) is some(list) and any listed in list.chunks { listed == chunk }
}

pub spec fn is_in_chunk(chunks: [List<Size>], chunk: Int, node: Int) -> Bool {
  0 <= chunk < chunks.size and any member in chunks[chunk] { member == node }
}

// The entry at this place on a route has a load list, and all that it needs is in the chunks of
// that list and the earlier ones.
pub spec fn is_served(graph: Network, layout: Layout, route: [Size], at: Int) -> Bool {
  0 <= at < route.size and layout.load_lists.has(route[at]) and every node: Int {
    if needs(graph, route[at], node) {
      any chunk: Int {
        is_in_chunk(layout.chunks, chunk, node)
          and any loader in 0..=at { loads_chunk(layout, route[loader], chunk) }
      }
    }
  }
}

pub spec fn is_every_route_served(graph: Network, layout: Layout) -> Bool {
  every route: List<Size> {
    if is_route(graph, route) {
      every at in 0..route.size { is_served(graph, layout, route, at) }
    }
  }
}

// The total size of those of `nodes` that the entry doesn't need.
pub spec fn unneeded_weight(graph: Network, entry: Size, nodes: [Size]) -> Int {
  nodes.sum(node => if needs(graph, entry, node) { 0 } else { graph.sizes.get(node) else 0 })
}

pub spec fn extra_weight(graph: Network, layout: Layout, entry: Size, chunks: [Size]) -> Int {
  chunks.sum(chunk => if chunk < layout.chunks.size {
    unneeded_weight(graph, entry, layout.chunks[chunk])
  } else {
    0
  })
}

pub spec fn is_within_allowances(graph: Network, allowances: [Weight], layout: Layout) -> Bool {
  every entry, list in layout.load_lists {
    entry < allowances.size
      and list.extra == extra_weight(graph, layout, entry, list.chunks)
      and list.extra <= allowances[entry]
  }
}

// A spec type's list can be of any length.
pub spec data Route { entries: List<Size> }

// Whether a route ends at `entry`, and no entry before that loads the chunk.
pub spec fn arrives_without(
  graph: Network,
  layout: Layout,
  route: [Size],
  entry: Size,
  chunk: Int,
) -> Bool {
  is_route(graph, route)
    and route.last() == entry
    and every at in 0..route.size - 1 { not loads_chunk(layout, route[at], chunk) }
}

pub spec fn may_lack(graph: Network, layout: Layout, entry: Size, chunk: Int) -> Bool {
  opaque
  any route: Route { arrives_without(graph, layout, route.entries, entry, chunk) }
}

// An entry only loads a chunk that it needs some of, and isn't certain to have already.
pub spec fn loads_nothing_in_vain(graph: Network, layout: Layout) -> Bool {
  every entry, list in layout.load_lists {
    every chunk in list.chunks {
      chunk < layout.chunks.size
        and may_lack(graph, layout, entry, chunk)
        and any node in layout.chunks[chunk] { needs(graph, entry, node) }
    }
  }
}

// No two chunks are loaded by just the same entries.
pub spec fn has_no_twins(layout: Layout) -> Bool {
  every a in 0..layout.chunks.size {
    every b in 0..layout.chunks.size {
      a == b or any entry: Size {
        loads_chunk(layout, entry, a) != loads_chunk(layout, entry, b)
      }
    }
  }
}

// Whether some entry that loads `host`, and might not have `guest`, has no room for all of `guest`,
// or would be charged for an eager chunk.
pub spec fn is_blocked(
  graph: Network,
  allowances: [Weight],
  layout: Layout,
  host: Int,
  guest: Int,
) -> Bool {
  0 <= guest < layout.chunks.size and any entry, list in layout.load_lists {
    entry < allowances.size
      and loads_chunk(layout, entry, host)
      and not loads_chunk(layout, entry, guest)
      and may_lack(graph, layout, entry, guest)
      and (graph.has_eager(layout.chunks[guest])
        or list.extra + graph.weight(layout.chunks[guest]) > allowances[entry])
  }
}

// Whether some entry loads `host`, and either loads `guest` too or is certain to have it already.
pub spec fn is_had_with(graph: Network, layout: Layout, host: Int, guest: Int) -> Bool {
  any entry: Size {
    loads_chunk(layout, entry, host)
      and (loads_chunk(layout, entry, guest) or not may_lack(graph, layout, entry, guest))
  }
}

pub spec fn helps(graph: Network, layout: Layout, a: Int, b: Int) -> Bool {
  is_had_with(graph, layout, a, b) or is_had_with(graph, layout, b, a)
}

// A chunk is only left undersized if each merge that would help is blocked.
pub spec fn is_fully_merged(
  graph: Network,
  min_size: Int,
  allowances: [Weight],
  layout: Layout,
) -> Bool {
  every small, nodes in layout.chunks {
    every other in 0..layout.chunks.size {
      if other != small and graph.weight(nodes) < min_size and helps(graph, layout, small, other) {
        is_blocked(graph, allowances, layout, small, other)
          or is_blocked(graph, allowances, layout, other, small)
      }
    }
  }
}

// An entry needs each eager node that it loads.
pub spec fn loads_nothing_eager_early(graph: Network, layout: Layout) -> Bool {
  every entry: Size, chunk: Int, node: Int {
    if loads_chunk(layout, entry, chunk)
        and is_in_chunk(layout.chunks, chunk, node)
        and graph.is_eager(node) {
      needs(graph, entry, node)
    }
  }
}

pub spec fn load_weight(graph: Network, layout: Layout, chunks: [Size]) -> Int {
  chunks.sum(chunk => if chunk < layout.chunks.size {
    graph.weight(layout.chunks[chunk])
  } else {
    0
  })
}

// Each entry has a load list, each number is in range, and each total fits in an Int.
pub spec fn is_well_formed(graph: Network, layout: Layout) -> Bool {
  (every node in layout.unreached { node < graph.sizes.size })
    and (every node: Size { layout.load_lists.has(node) == is_entry(graph, node) })
    and (every nodes in layout.chunks {
      nodes.size > 0
        and graph.weight(nodes) <= Int.max_value()
        and every node in nodes { node < graph.sizes.size }
    })
    and every entry, list in layout.load_lists {
      entry < graph.sizes.size
        and is_ascending(list.chunks)
        and load_weight(graph, layout, list.chunks) <= Int.max_value()
        and every chunk in list.chunks { chunk < layout.chunks.size }
    }
}

// Whether a route ends at `entry`, and no entry before that needs the node.
pub spec fn arrives_unneeded(graph: Network, route: [Size], entry: Size, node: Int) -> Bool {
  is_route(graph, route)
    and route.last() == entry
    and every at in 0..route.size - 1 { not needs(graph, route[at], node) }
}

pub spec fn may_not_have_run(graph: Network, entry: Size, node: Int) -> Bool {
  opaque
  any route: Route { arrives_unneeded(graph, route.entries, entry, node) }
}

// Whether an entry needs a node that isn't certain to have run.
pub spec fn is_due(graph: Network, entry: Size, node: Int) -> Bool {
  needs(graph, entry, node) and may_not_have_run(graph, entry, node)
}

pub spec fn loads_node(layout: Layout, entry: Size, node: Int) -> Bool {
  any chunk: Int {
    loads_chunk(layout, entry, chunk) and is_in_chunk(layout.chunks, chunk, node)
  }
}

pub spec fn loads_just_what_is_due(graph: Network, layout: Layout) -> Bool {
  every entry: Size, node: Int {
    loads_node(layout, entry, node) == is_due(graph, entry, node)
  }
}

pub spec fn is_run_list(graph: Network, entry: Size, nodes: [Size]) -> Bool {
  nodes.all_distinct(node => node)
    and are_in_link_order(graph.immediate, nodes)
    and (every node in nodes { node < graph.sizes.size })
    and every node: Size { nodes.has(node) == is_due(graph, entry, node) }
}
