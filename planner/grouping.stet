// Puts the nodes that the same entries load into one group. Here an entry is a position in the list
// of entries.

import bitset { BitSet }
import ./entries { Entry }
import ./network { Network }
import ./routes { Coverage, Routes }

// A chunk in the making.
pub data Group { nodes: List<Size>, size: Int, loads: List<Load> }

// An entry that loads a group, and the weight of the nodes in it that the entry doesn't need.
pub data Load { entry: Size, extra: Int }

// Returns groups that hold each needed node once, and give no entry any extra weight.
pub fn group_nodes(graph: Network, entries: [Entry], routes: Routes) -> List<Group> {
  // Nodes that different entries need can still have the same loaders.
  var groups = Map<List<u64>, Group>()
  for users, nodes in nodes_by_users(graph.sizes.size, entries) {
    coverage = routes.cover(BitSet.of_words(users))
    edit group = groups.get_or_insert_by(coverage.loaders.key(), () => empty_group(coverage))
    group.nodes.extend(nodes)
    group.size += nodes.sum(node => graph.sizes[node])
  }

  groups.values()
}

fn empty_group(coverage: Coverage) -> Group {
  Group {
    nodes: [],
    size: 0,
    loads: coverage.loaders.list().map(entry => Load { entry, extra: 0 }),
  }
}

// Sorts the needed nodes by the set of entries that need them. A key is a BitSet's words.
fn nodes_by_users(node_count: Size, entries: [Entry]) -> Map<List<u64>, List<Size>> {
  var users = List.filled(node_count, BitSet.new())
  for position, entry in entries {
    for node in entry.needs.iter() { users[node].add(position) }
  }

  var nodes = Map<List<u64>, List<Size>>()
  for node, set in users {
    if not set.is_empty() { nodes.get_or_insert(set.key(), []).push(node) }
  }

  nodes
}
