// The rules that `plan` is proved to keep, in terms of what a caller passes and gets back. Only
// claims use these.

import ./chunkplan { Node, Options }

pub spec fn is_node(nodes: [Node], name: Text) -> Bool {
  any node in nodes { node.name == name }
}

pub spec fn has_unique_names(nodes: [Node]) -> Bool { nodes.all_distinct(node => node.name) }

pub spec fn are_nodes(nodes: [Node], names: [Text]) -> Bool {
  every name in names { is_node(nodes, name) }
}

pub spec fn is_valid_graph(nodes: [Node], entry_points: [Text]) -> Bool {
  are_nodes(nodes, entry_points)
    and nodes.sum(node => node.size) <= Int.max_value()
    and every node in nodes {
      are_nodes(nodes, node.immediate) and are_nodes(nodes, node.deferred)
    }
}

// Each allowance is for an entry point or the target of a deferred link.
pub spec fn are_valid_options(nodes: [Node], entry_points: [Text], options: Options) -> Bool {
  every name, _ in options.allowances {
    entry_points.has(name) or any node in nodes { node.deferred.has(name) }
  }
}

pub spec fn is_valid_input(nodes: [Node], entry_points: [Text], options: Options) -> Bool {
  has_unique_names(nodes)
    and is_valid_graph(nodes, entry_points)
    and are_valid_options(nodes, entry_points, options)
}
