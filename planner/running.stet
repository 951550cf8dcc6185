// Works out what an entry runs. With nothing merged, an entry loads just the nodes that it needs
// and that aren't certain to have run, so all that's left is to put those in order.

part proofs/running

import bitset { BitSet }
import ../chunkplan { Node, Problem }
import ../rules
import ./layout { Layout }
import ./naming { name_each }
import ./network { Network, Steps, has_link, is_reached_in }
import ./numbering { are_numbers, number_graph, number_names }
import ./planner { unmerged_layout }
import ./proofs/source { Source, run_list_carries_over }
import ./rules as numbered { Route }
import ./sets { add_each }
import ./walking { walk }

// All that it takes to make any entry's run list.
pub type Runner {
  nodes: ProofOnly<List<Node>>,
  entry_points: ProofOnly<List<Text>>,
  graph: Network,
  names: List<Text>,
  numbers: Map<Text, Size>,
  unmerged: Layout,
}
  claim @source().is_faithful() and are_numbers(@numbers, @names)
  claim numbered.is_well_formed(@graph, @unmerged)
  claim numbered.loads_just_what_is_due(@graph, @unmerged)

spec fn Runner.source(self) -> Source {
  Source { nodes: @nodes, entry_points: @entry_points, names: @names, graph: @graph }
}

pub spec fn Runner.is_of(self, nodes: [Node], entry_points: [Text]) -> Bool {
  identical(@nodes, nodes) and @entry_points == entry_points
}

pub fn Runner.new(nodes: [Node], entry_points: [Text]) -> Runner fails Problem {
  claim succeeds == (rules.has_unique_names(nodes) and rules.is_valid_graph(nodes, entry_points))
  claim if succeeds { result.is_of(nodes, entry_points) }

  (graph, names) = number_graph(nodes, entry_points)
  Runner {
    nodes: proof_only(nodes),
    entry_points: proof_only(entry_points),
    unmerged: unmerged_layout(graph),
    numbers: number_names(names),
    graph,
    names,
  }
}

// Returns none for a name that's no entry.
pub fn Runner.run_list(self, entry: Str) -> List<Text>? {
  claim (result is not none) == rules.is_entry(@nodes, @entry_points, entry)
  claim if result is some(list) { rules.is_run_list(@nodes, @entry_points, entry, list) }

  number = try @numbers.get(entry)
  listed = try run_list(@graph, @unmerged, number)
  named = name_each(listed, @names)
  proof run_list_carries_over(@source(), number, listed, named)
  named
}

// Returns none for a node that isn't an entry.
fn run_list(graph: Network, unmerged: Layout, entry: Size) -> List<Size>? {
  proved require numbered.is_well_formed(graph, unmerged)
  proved require numbered.loads_just_what_is_due(graph, unmerged)
  claim (result is not none) == numbered.is_entry(graph, entry)
  claim if result is some(nodes) { numbered.is_run_list(graph, entry, nodes) }

  list = try unmerged.load_lists.get(entry)
  var due = BitSet.new()
  for at, chunk in list.chunks {
    invariant every node: Int {
      due.has(node)
        == any done in list.chunks[..at] { numbered.is_in_chunk(unmerged.chunks, done, node) }
    }

    add_each(edit due, unmerged.chunks[chunk])
  }

  prove every node: Int { due.has(node) == numbered.loads_node(unmerged, entry, node) }

  // If a node is certain to have run, so is all that it leads to. So the walk can stop there.
  listed = walk(graph.immediate, [entry], due)
  proof walk_finds_all_that_is_due(graph, entry, listed)
  listed
}
