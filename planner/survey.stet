// The planner's first stages, which plans, run lists and ahead lists all begin with.

import ./entries { Entry, are_entries, find_entries, is_needed }
import ./network { Network }
import ./routes { Routes }
import ./rules
import ./sharing { Share, are_shares, find_shares }

// All that the later stages know about a graph.
pub type Survey {
  pub readonly graph: read Network,
  pub readonly unreached: List<Size>,
  pub readonly entries: List<Entry>,
  pub readonly shares: List<Share>,
  pub readonly routes: Routes,
}
  claim are_entries(@entries, @graph) and @routes.are_among(@entries, @graph)
  claim are_shares(@shares, @entries, @graph) and are_unreached(@unreached, @graph)
  claim every node: Int {
    is_needed(@entries, @graph, node) == rules.is_used(@graph, node)
  }

// Whether these are just the nodes that no entry reaches, in order.
spec fn are_unreached(nodes: [Size], graph: Network) -> Bool {
  rules.is_ascending(nodes)
    and (every node in nodes { node < graph.sizes.size })
    and every node in 0..graph.sizes.size {
      (any listed in nodes { listed == node }) == not rules.is_used(graph, node)
    }
}

internal fn Survey.new(graph: Network) -> Survey {
  claim identical(result.graph, graph)

  needed = graph.needed()
  unreached = needed.complement(graph.sizes.size).list()
  entries = find_entries(graph, needed)
  shares = find_shares(entries, graph)
  routes = Routes(graph, entries, shares)
  Survey { graph, unreached, entries, shares, routes }
}

// Surveys a graph, and keeps just what ahead lists need. The shares may take far more memory.
internal fn entries_and_routes(graph: Network) -> (List<Entry>, Routes) {
  claim are_entries(result.0, graph) and result.1.are_among(result.0, graph)
  claim every node: Int {
    is_needed(result.0, graph, node) == rules.is_used(graph, node)
  }

  Survey { entries, routes, .. } = Survey(graph)
  (entries, routes)
}

// Whether the entry at this position needs a node.
pub spec fn Survey.needs(self, entry: Int, node: Int) -> Bool {
  0 <= entry < @entries.size and rules.needs(@graph, @entries[entry].node, node)
}

// The total size of those of `nodes` that the entry at this position doesn't need.
pub spec fn Survey.unneeded_weight(self, entry: Int, nodes: [Size]) -> Int {
  nodes.sum(node => if @needs(entry, node) { 0 } else { @graph.size_of(node) })
}
