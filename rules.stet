// The rules that `plan` is proved to keep, in terms of what a caller passes and gets back. Only
// claims use these.

import ./chunkplan { Node, Options }
import ./planner/network { Steps }

pub spec fn is_node(nodes: [Node], name: Text) -> Bool {
  any node in nodes { node.name == name }
}

pub spec fn has_unique_names(nodes: [Node]) -> Bool { nodes.all_distinct(node => node.name) }

pub spec fn are_nodes(nodes: [Node], names: [Text]) -> Bool {
  every name in names { is_node(nodes, name) }
}

pub spec fn is_valid_graph(nodes: [Node], entry_points: [Text]) -> Bool {
  are_nodes(nodes, entry_points)
    and nodes.sum(node => node.size) <= Int.max_value()
    and every node in nodes {
      are_nodes(nodes, node.immediate) and are_nodes(nodes, node.deferred)
    }
}

// Each allowance is for an entry point or the target of a deferred link.
pub spec fn are_valid_options(nodes: [Node], entry_points: [Text], options: Options) -> Bool {
  every name, _ in options.allowances {
    entry_points.has(name) or any node in nodes { node.deferred.has(name) }
  }
}

pub spec fn is_valid_input(nodes: [Node], entry_points: [Text], options: Options) -> Bool {
  has_unique_names(nodes)
    and is_valid_graph(nodes, entry_points)
    and are_valid_options(nodes, entry_points, options)
}

pub spec fn size_of(nodes: [Node], name: Text) -> Int {
  if nodes.first_where(node => node.name == name) is some(node) { node.size } else { 0 }
}

pub type Links = immediate | both_kinds

pub spec fn has_link(node: Node, links: Links, to: Text) -> Bool {
  node.immediate.has(to) or (links is :both_kinds and node.deferred.has(to))
}

// Whether some number of links lead from one of `starts` to a node. That number may be 0.
pub spec fn is_reached(nodes: [Node], links: Links, starts: [Text], name: Text) -> Bool {
  opaque
  any steps: Steps { is_reached_in(nodes, links, starts, name, steps.count) }
}

pub spec fn is_reached_in(
  nodes: [Node],
  links: Links,
  starts: [Text],
  name: Text,
  steps: Int,
) -> Bool {
  decreases steps

  if steps <= 0 { return starts.has(name) }
  any from in nodes {
    has_link(from, links, name) and is_reached_in(nodes, links, starts, from.name, steps - 1)
  }
}

pub spec fn is_used(nodes: [Node], entry_points: [Text], name: Text) -> Bool {
  is_reached(nodes, :both_kinds, entry_points, name)
}

pub spec fn is_entry(nodes: [Node], entry_points: [Text], name: Text) -> Bool {
  entry_points.has(name) or any from in nodes {
    is_used(nodes, entry_points, from.name) and from.deferred.has(name)
  }
}

pub spec fn needs(nodes: [Node], entry: Text, name: Text) -> Bool {
  is_reached(nodes, :immediate, [entry], name)
}

pub spec fn opens(nodes: [Node], entry: Text, next: Text) -> Bool {
  any node in nodes { needs(nodes, entry, node.name) and node.deferred.has(next) }
}

// A route lists entries in the order that they're opened. Each is an entry point, or is opened by
// one that came before it.
pub spec fn is_route(nodes: [Node], entry_points: [Text], route: [Text]) -> Bool {
  every at, entry in route {
    entry_points.has(entry) or any earlier in 0..at { opens(nodes, route[earlier], entry) }
  }
}
