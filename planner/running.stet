// Works out what an entry runs. With nothing merged, an entry loads just the nodes that it needs
// and that aren't certain to have run, so all that's left is to put those in order.

part proofs/running

import bitset { BitSet }
import ./layout { Layout }
import ./network { Network, Steps, has_link, is_reached_in }
import ./rules { Route }
import ./sets { add_each }
import ./walking { are_in_link_order, walk }

pub spec fn is_run_list(graph: Network, entry: Size, nodes: [Size]) -> Bool {
  nodes.all_distinct(node => node)
    and are_in_link_order(graph.immediate, nodes)
    and (every node in nodes { node < graph.sizes.size })
    and every node: Size { nodes.has(node) == rules.is_due(graph, entry, node) }
}

// Returns none for a node that isn't an entry.
internal fn run_list(graph: Network, unmerged: Layout, entry: Size) -> List<Size>? {
  proved require rules.is_well_formed(graph, unmerged)
  proved require rules.loads_just_what_is_due(graph, unmerged)
  claim (result is not none) == rules.is_entry(graph, entry)
  claim if result is some(nodes) { is_run_list(graph, entry, nodes) }

  list = try unmerged.load_lists.get(entry)
  var due = BitSet.new()
  for at, chunk in list.chunks {
    invariant every node: Int {
      due.has(node)
        == any done in list.chunks[..at] { rules.is_in_chunk(unmerged.chunks, done, node) }
    }

    add_each(edit due, unmerged.chunks[chunk])
  }

  prove every node: Int { due.has(node) == rules.loads_node(unmerged, entry, node) }

  // If a node is certain to have run, so is all that it leads to. So the walk can stop there.
  listed = walk(graph.immediate, [entry], due)
  proof walk_finds_all_that_is_due(graph, entry, listed)
  listed
}
