// Puts the nodes that the same entries load into one group. Here an entry is a position in the list
// of entries.

import bitset { BitSet }
import ./entries { Entry }
import ./network { Network }

// A chunk in the making.
pub data Group { nodes: List<Size>, size: Int, loads: List<Load> }

// An entry that loads a group, and the weight of the nodes in it that the entry doesn't need.
pub data Load { entry: Size, extra: Int }

// Returns groups that hold each needed node once, and give no entry any extra weight.
pub fn group_nodes(graph: Network, entries: [Entry]) -> List<Group> {
  var groups = List<Group>()
  for users, nodes in nodes_by_users(graph.sizes.size, entries) {
    groups.push(Group {
      nodes,
      size: nodes.sum(node => graph.sizes[node]),
      loads: BitSet.of_words(users).list().map(entry => Load { entry, extra: 0 }),
    })
  }

  groups
}

// Sorts the needed nodes by the set of entries that need them. A key is a BitSet's words.
fn nodes_by_users(node_count: Size, entries: [Entry]) -> Map<List<u64>, List<Size>> {
  var users = List.filled(node_count, BitSet.new())
  for position, entry in entries {
    for node in entry.needs.iter() { users[node].add(position) }
  }

  var nodes = Map<List<u64>, List<Size>>()
  for node, set in users {
    if not set.is_empty() { nodes.get_or_insert(set.key(), []).push(node) }
  }

  nodes
}
