// Finds the entries of a graph.

part proofs/entries

import bitset { BitSet }
import ./network { Network, has_link }
import ./rules

pub data Entry {
  node: Size,
  is_deferred: Bool,  // An entry point isn't, even if a deferred link leads to it too.
}

pub spec fn Entry.is_true_to(self, graph: Network) -> Bool {
  @node < graph.sizes.size and @is_deferred == not graph.starts.has(@node)
}

pub spec fn is_listed(entries: [Entry], node: Int) -> Bool {
  any entry in entries { entry.node == node }
}

// Whether these are all of a graph's entries, in order of node.
pub spec fn are_entries(entries: [Entry], graph: Network) -> Bool {
  (every entry in entries { entry.is_true_to(graph) })
    and (every later, entry in entries {
      every at in 0..later { entries[at].node < entry.node }
    })
    and every node: Size { is_listed(entries, node) == rules.is_entry(graph, node) }
}

pub spec fn is_needed(entries: [Entry], graph: Network, node: Int) -> Bool {
  any entry in entries { rules.needs(graph, entry.node, node) }
}

// Returns the entry points and the targets of the needed nodes' deferred links, in order of node.
internal fn find_entries(graph: Network, needed: BitSet) -> List<Entry> {
  proved require every node: Int { needed.has(node) == rules.is_used(graph, node) }
  claim are_entries(result, graph)
  claim every node: Int { is_needed(result, graph, node) == rules.is_used(graph, node) }

  starts = BitSet.of(graph.starts)
  var nodes = graph.deferred_targets(needed)
  nodes.add_all(starts)
  listed = nodes.list()
  entries = listed.map(node => Entry { node, is_deferred: not starts.has(node) })
  proof entries_need_what_is_used(entries, graph)
  entries
}
