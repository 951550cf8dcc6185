// Sorts the needed nodes by the entries that need them. Here an entry is a position in the list of
// entries.

import bitset { BitSet }
import ./entries { Entry, are_entries, is_needed }
import ./needing { needs, users_of_each_node }
import ./network { Network }
import ./rules { occurrences }

// Some nodes, and the entries that need each of them.
pub data Share { users: BitSet, nodes: List<Size> }

pub spec fn Share.is_sound(self, entries: [Entry], graph: Network) -> Bool {
  @nodes.size > 0 and every node in @nodes {
    node < graph.sizes.size
      and rules.is_used(graph, node)
      and every entry: Int { @users.has(entry) == needs(entries, graph, entry, node) }
  }
}

// Whether these shares are sound, and hold each needed node once.
pub spec fn are_shares(shares: [Share], entries: [Entry], graph: Network) -> Bool {
  (every share in shares { share.is_sound(entries, graph) })
    and shares.sum(share => graph.weight(share.nodes)) <= Int.max_value()
    and every node in 0..graph.sizes.size {
      shares.sum(share => occurrences(share.nodes, node))
        == if rules.is_used(graph, node) { 1 } else { 0 }
    }
}

internal fn find_shares(entries: [Entry], graph: Network) -> List<Share> {
  proved require are_entries(entries, graph)
  proved require every node: Int {
    is_needed(entries, graph, node) == rules.is_used(graph, node)
  }

  claim are_shares(result, entries, graph)

  var shares = List<Share>(), places = Map<List<u64>, Size>()
  sets = users_of_each_node(entries, graph)
  for node, users in sets {
    invariant shares.sum(share => graph.weight(share.nodes)) <= graph.sizes[..node].sum()
    invariant every other in 0..graph.sizes.size {
      shares.sum(share => occurrences(share.nodes, other))
        == if other < node and rules.is_used(graph, other) { 1 } else { 0 }
    }

    prove users.is_empty() == not rules.is_used(graph, node)

    if users.is_empty() { continue }

    // Only equal sets have the same key, but proofs don't know that. A list of the users would be a
    // key that they could follow, at up to 64 times the memory.
    if places.get(users.key()) is some(place) and are_equal(shares[place].users, users) {
      shares[place].nodes.push(node)
    } else {
      places[users.key()] = shares.size
      shares.push(Share { users, nodes: [node] })
    }
  }

  shares
}

fn are_equal(a: BitSet, b: BitSet) -> Bool { a.has_all(b) and b.has_all(a) }
