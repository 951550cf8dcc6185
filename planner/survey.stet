// All that the later stages know about a graph.

import ./entries { Entry, are_entries, is_needed }
import ./network { Network }
import ./routes { Routes }
import ./rules
import ./sharing { Share, are_shares }

pub type Survey {
  pub readonly graph: read Network,
  pub readonly entries: List<Entry>,
  pub readonly routes: Routes,
}
  claim are_entries(@entries, @graph) and @routes.are_among(@entries, @graph)
  claim every node: Int {
    is_needed(@entries, @graph, node) == rules.is_used(@graph, node)
  }

internal fn Survey.new(graph: Network, take entries: List<Entry>, shares: [Share]) -> Survey {
  proved require are_entries(entries, graph), are_shares(shares, entries, graph)
  proved require every node: Int {
    is_needed(entries, graph, node) == rules.is_used(graph, node)
  }

  claim identical(result.graph, graph) and identical(result.entries, old entries)

  Survey { graph, routes: Routes(graph, entries, shares), entries }
}

// Whether the entry at this position needs a node.
pub spec fn Survey.needs(self, entry: Int, node: Int) -> Bool {
  0 <= entry < @entries.size and rules.needs(@graph, @entries[entry].node, node)
}

// The total size of those of `nodes` that the entry at this position doesn't need.
pub spec fn Survey.unneeded_weight(self, entry: Int, nodes: [Size]) -> Int {
  nodes.sum(node => if @needs(entry, node) { 0 } else { @graph.size_of(node) })
}
