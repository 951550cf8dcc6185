// Lemmas that show that sweeping ends, and finds just the entries that need each node.

part of needing

// Whether each node's set has only entries that need it.
spec fn are_users(users: [BitSet], entries: [Entry], graph: Network) -> Bool {
  users.size == graph.sizes.size and every node, set in users {
    every entry: Int {
      if set.has(entry) { needs(entries, graph, entry, node) }
    }
  }
}

spec fn has_own_nodes(users: [BitSet], entries: [Entry]) -> Bool {
  every at, entry in entries { entry.node < users.size and users[entry.node].has(at) }
}

// Whether each of `targets` has all the users of `from`.
spec fn is_passed_on(users: [BitSet], from: Size, targets: [Size]) -> Bool {
  from < users.size and every to in targets {
    to < users.size and every entry: Int {
      if users[from].has(entry) { users[to].has(entry) }
    }
  }
}

// How many more users the sets could be given. Sweeping ends because this keeps falling.
spec fn unknown(users: [BitSet], entry_count: Size) -> Int {
  claim result >= 0

  users.sum(set => missing(set, entry_count))
}

proof fn passing_on_makes_progress(
  before: [BitSet],
  after: [BitSet],
  from: Size,
  to: Size,
  entries: [Entry],
  graph: Network,
) {
  require are_users(before, entries, graph), has_own_nodes(before, entries)
  require has_link(graph.immediate, from, to), after.size == before.size
  require identical(after, before.with_item_at(to, after[to]))
  require every entry: Int {
    after[to].has(entry) == (before[to].has(entry) or before[from].has(entry))
  }

  require any entry: Int { before[from].has(entry) and not before[to].has(entry) }
  claim are_users(after, entries, graph) and has_own_nodes(after, entries)
  claim unknown(after, entries.size) < unknown(before, entries.size)

  fewer_are_missing(before[to], after[to], entries.size)
  prove every entry in entries {
    if rules.needs(graph, entry.node, from) { rules.needs(graph, entry.node, to) }
  } by {
    network.link_extends_reach(graph.immediate, [entry.node], from, to)
  }
}

spec fn are_settled(users: [BitSet], entries: [Entry], graph: Network) -> Bool {
  users.size == graph.sizes.size
    and has_own_nodes(users, entries)
    and every from, targets in graph.immediate { is_passed_on(users, from, targets) }
}

proof fn settled_sets_have_all_users(users: [BitSet], entries: [Entry], graph: Network) {
  require are_settled(users, entries, graph)
  claim every node, set in users {
    every at, entry in entries {
      if rules.needs(graph, entry.node, node) { set.has(at) }
    }
  }

  prove every node, set in users {
    every at, entry in entries {
      every steps: Steps {
        if network.is_reached_in(graph.immediate, [entry.node], node, steps.count) { set.has(at) }
      }
    }
  } by {
    settled_set_has_user(users, entries, graph, at, node, steps.count)
  }
}

proof fn settled_set_has_user(
  users: [BitSet],
  entries: [Entry],
  graph: Network,
  at: Size,
  node: Size,
  steps: Int,
) {
  require are_settled(users, entries, graph), at < entries.size, node < users.size
  require network.is_reached_in(graph.immediate, [entries[at].node], node, steps)
  decreases steps
  claim users[node].has(at)

  if steps > 0 {
    prove every from in 0..users.size {
      if has_link(graph.immediate, from, node)
          and network.is_reached_in(graph.immediate, [entries[at].node], from, steps - 1) {
        users[node].has(at)
      }
    } by {
      settled_set_has_user(users, entries, graph, at, from, steps - 1)
    }
  }
}
