// Puts the nodes that the same entries load into one group. Here an entry is a position in the list
// of entries.

import bitset { BitSet }
import ./entries { Entry }
import ./network { Network }
import ./routes { Coverage, Routes }

// A chunk in the making.
pub data Group {
  nodes: List<Size>,
  size: Int,
  loads: List<Load>,  // In order of entry.
  lacking: BitSet,    // The entries that can be open without it.
}

// An entry that loads a group, and the weight of the nodes in it that the entry doesn't need.
pub data Load { entry: Size, extra: Int }

// Returns groups that hold each needed node once, and give no entry any extra weight.
pub fn group_nodes(graph: Network, entries: [Entry], routes: Routes) -> List<Group> {
  // Nodes that different entries need can still have the same loaders.
  var groups = Map<List<u64>, Group>()
  for users, nodes in nodes_by_users(graph.sizes.size, entries) {
    coverage = routes.cover(BitSet.of_words(users))
    edit group = groups.get_or_insert_by(coverage.loaders.key(), () => empty_group(coverage))
    group.nodes.extend(nodes)
    group.size += nodes.sum(node => graph.sizes[node])
  }

  groups.values()
}

fn empty_group(coverage: Coverage) -> Group {
  Group {
    nodes: [],
    size: 0,
    loads: coverage.loaders.list().map(entry => Load { entry, extra: 0 }),
    lacking: coverage.lacking,
  }
}

// Sorts the needed nodes by the set of entries that need them. A key is a BitSet's words.
fn nodes_by_users(node_count: Size, entries: [Entry]) -> Map<List<u64>, List<Size>> {
  var users = List.filled(node_count, BitSet.new())
  for position, entry in entries {
    for node in entry.needs.iter() { users[node].add(position) }
  }

  var nodes = Map<List<u64>, List<Size>>()
  for node, set in users {
    if not set.is_empty() { nodes.get_or_insert(set.key(), []).push(node) }
  }

  nodes
}

// Returns one group with the nodes of both. An entry that loaded one of them needn't load the
// result, if every route to it now does.
pub fn Group.joined(take self, other: Group, routes: Routes) -> Group {
  coverage = routes.cover(BitSet.of((@loads + other.loads).map(load => load.entry)))
  loads = coverage.loaders.list().map(entry => {
    Load { entry, extra: @extra_for(entry) + other.extra_for(entry) }
  })

  @nodes.extend(other.nodes)
  Group { nodes: take @nodes, size: @size + other.size, loads, lacking: coverage.lacking }
}

// The weight here that's of no use to an entry that loads a joined group. If the entry didn't load
// this part, it needs none of it, since it would otherwise be certain to have the whole already.
fn Group.extra_for(self, entry: Size) -> Int {
  at = @loads.partition_point(load => load.entry < entry)
  if @loads.get(at) is some(load) and load.entry == entry { load.extra } else { @size }
}
