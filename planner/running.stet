// Works out what an entry runs. With nothing merged, an entry loads just the nodes that it needs
// and that aren't certain to have run, so all that's left is to put those in order.

import bitset { BitSet }
import ./layout { Layout }
import ./network { Network, add_each }
import ./walking { walk }

// Returns none for a node that isn't an entry.
pub fn run_list(graph: Network, unmerged: Layout, entry: Size) -> List<Size>? {
  list = try unmerged.load_lists.get(entry)
  var due = BitSet.new()
  for chunk in list.chunks { add_each(edit due, unmerged.chunks[chunk]) }

  // If a node is certain to have run, so is all that it leads to. So the walk can stop there.
  walk(graph.immediate, entry, due)
}
