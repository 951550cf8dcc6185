// Finds the entries that need each node. Here an entry is a position in the list of entries.
//
// Each node passes its whole set of users along its links, so a link that thousands of entries
// depend on isn't followed once for each of them.

part proofs/needing

import bitset { BitSet }
import ./entries { Entry, are_entries }
import ./network { Network, Steps, are_in_range, fewer_are_missing, has_link, missing }
import ./rules
import ./walking { walk }

// Whether the entry at this position needs a node.
pub spec fn needs(entries: [Entry], graph: Network, entry: Int, node: Int) -> Bool {
  0 <= entry < entries.size and rules.needs(graph, entries[entry].node, node)
}

internal fn users_of_each_node(entries: [Entry], graph: Network) -> List<BitSet> {
  proved require are_entries(entries, graph)
  claim result.size == graph.sizes.size
  claim every node, users in result {
    every entry: Int { users.has(entry) == needs(entries, graph, entry, node) }
  }

  var users = List.filled(graph.sizes.size, BitSet.new())
  for position, entry in entries {
    invariant are_users(users, entries, graph) and has_own_nodes(users, entries[..position])

    proof network.reach_is_closed(graph.immediate, [entry.node])
    users[entry.node].add(position)
  }

  // In this order one sweep is enough, and the next just finds nothing left to pass on.
  order = sweep_order(graph.immediate)
  loop {
    decreases unknown(users, entries.size)

    if not sweep(edit users, order, entries, graph) { break }
  }

  proof settled_sets_have_all_users(users, entries, graph)
  users
}

// Has each node in turn pass its users to those that it links to. Returns whether any set grew.
fn sweep(edit users: [BitSet], order: [Size], entries: [Entry], graph: Network) -> Bool {
  proved require are_users(users, entries, graph), has_own_nodes(users, entries)
  proved require every node in order { node < users.size }
  claim are_users(users, entries, graph) and has_own_nodes(users, entries)
  claim if result {
    unknown(users, entries.size) < unknown(old users, entries.size)
  } else {
    every from in order { is_passed_on(users, from, graph.immediate[from]) }
  }

  var has_grown = false
  for done, from in order {
    invariant if has_grown {
      unknown(users, entries.size) < unknown(old users, entries.size)
    } else {
      identical(users, old users)
        and every node in order[..done] { is_passed_on(users, node, graph.immediate[node]) }
    }

    for at, to in graph.immediate[from] {
      invariant are_users(users, entries, graph) and has_own_nodes(users, entries)
      invariant if has_grown {
        unknown(users, entries.size) < unknown(old users, entries.size)
      } else {
        identical(users, old users)
          and is_passed_on(users, from, graph.immediate[from][..at])
          and every node in order[..done] { is_passed_on(users, node, graph.immediate[node]) }
      }

      if users[to].has_all(users[from]) { continue }
      spec before = users
      var grown = replace(edit users[to], BitSet.new())
      grown.add_all(users[from])
      users[to] = grown
      has_grown = true
      proof passing_on_makes_progress(before, users, from, to, entries, graph)
    }
  }

  has_grown
}

// Lists each node before those that it links to, as far as cycles allow. Another order would only
// take more sweeps.
fn sweep_order(links: [List<Size>]) -> List<Size> {
  proved require are_in_range(links, links.size)
  claim every node in result { node < links.size }
  claim every node in 0..links.size {
    any listed in result { listed == node }
  }

  all = BitSet.new().complement(links.size)
  nodes = all.list()
  walked = walk(links, nodes, all)
  order = walked.reversed()
  prove every node in 0..links.size {
    any listed in nodes { listed == node }
  }

  prove every node in 0..links.size {
    any listed in walked { listed == node }
  }

  prove every node in walked { order.has(node) }

  places = places_in(order, links.size)
  has_cycle = nodes.any(from => links[from].any(to => places[to] < places[from]))
  if has_cycle { with_cycles_gathered(order, links) } else { order }
}

// Of the nodes that all lead to each other, the first in `order` spreads its users to the rest.
// This gives the rest a turn before it too, to bring it theirs. They're found as in Kosaraju's
// algorithm, by a walk that follows the links backward.
fn with_cycles_gathered(order: [Size], links: [List<Size>]) -> List<Size> {
  proved require are_in_range(links, links.size), every node in order { node < links.size }
  claim every node in result { node < links.size }
  claim every node in order {
    any listed in result { listed == node }
  }

  gathering = walk(reversed(links), order, BitSet.of(order))
  places = places_in(gathering, links.size)
  var turns = List<Size>(), gathered = 0
  for node in order {
    if places[node] >= gathered {
      turns.extend(gathering[gathered..places[node]])
      gathered = places[node] + 1
    }

    turns.push(node)
  }

  turns
}

fn places_in(order: [Size], node_count: Size) -> List<Size> {
  proved require every node in order { node < node_count }, node_count <= Size.max_items()
  claim result.size == node_count and every place in result { place <= order.size }

  var places = List.filled(node_count, Size(0))
  for place, node in order { places[node] = place }

  places
}

fn reversed(links: [List<Size>]) -> List<List<Size>> {
  proved require are_in_range(links, links.size)
  claim result.size == links.size and are_in_range(result, result.size)

  var sources = List.filled(links.size, List<Size>())
  for from, targets in links {
    for to in targets { sources[to].push(from) }
  }

  sources
}
