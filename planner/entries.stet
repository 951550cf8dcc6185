// Finds the entries of a graph, and what each one needs and can open.

import bitset { BitSet }
import ./network { Network, reached }

pub data Entry {
  node: Size,
  is_deferred: Bool,  // An entry point isn't, even if a deferred link leads to it too.
  needs: BitSet,      // Its node, and all that immediate links lead to from there.
  opens: List<Size>,  // The nodes that those have deferred links to.
}

// Returns the entry points and the targets of the needed nodes' deferred links, in order of node.
pub fn find_entries(graph: Network, needed: BitSet) -> List<Entry> {
  starts = BitSet.of(graph.starts)
  var nodes = graph.deferred_targets(needed)
  nodes.add_all(starts)
  nodes.list().map(node => entry_at(graph, node, not starts.has(node)))
}

fn entry_at(graph: Network, node: Size, is_deferred: Bool) -> Entry {
  needs = reached(graph.immediate, [node])
  Entry { node, is_deferred, opens: graph.deferred_targets(needs).list(), needs }
}
