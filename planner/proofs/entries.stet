// Lemmas that show that the entries need just the nodes that the entry points reach.

part of entries

proof fn entries_need_what_is_used(entries: [Entry], graph: Network) {
  require are_entries(entries, graph)
  claim every node: Int {
    is_needed(entries, graph, node) == rules.is_used(graph, node)
  }

  prove every entry in entries {
    every node: Int {
      if rules.needs(graph, entry.node, node) { rules.is_used(graph, node) }
    }
  } by {
    needs_are_used(graph, entry.node)
  }

  prove every steps: network.Steps, node: Int {
    if network.is_reached_in(graph.links(), graph.starts, node, steps.count) {
      is_needed(entries, graph, node)
    }
  } by {
    used_is_needed(entries, graph, node, steps.count)
  }
}

proof fn needs_are_used(graph: Network, entry: Size) {
  require rules.is_entry(graph, entry)
  claim every node: Int {
    if rules.needs(graph, entry, node) { rules.is_used(graph, node) }
  }

  network.reach_is_closed(graph.links(), graph.starts)
  prove every steps: network.Steps, node: Int {
    if network.is_reached_in(graph.immediate, [entry], node, steps.count) {
      rules.is_used(graph, node)
    }
  } by {
    need_is_used(graph, entry, node, steps.count)
  }
}

proof fn need_is_used(graph: Network, entry: Size, node: Int, steps: Int) {
  require rules.is_used(graph, entry), network.is_reached_in(graph.immediate, [entry], node, steps)
  decreases steps
  claim rules.is_used(graph, node)

  if steps > 0 {
    prove every from in 0..graph.sizes.size {
      if has_link(graph.immediate, from, node)
          and network.is_reached_in(graph.immediate, [entry], from, steps - 1) {
        rules.is_used(graph, node)
      }
    } by {
      need_is_used(graph, entry, from, steps - 1)
      network.link_extends_reach(graph.links(), graph.starts, from, node)
    }
  }
}

proof fn used_is_needed(entries: [Entry], graph: Network, node: Int, steps: Int) {
  require are_entries(entries, graph)
  require network.is_reached_in(graph.links(), graph.starts, node, steps)
  decreases steps
  claim is_needed(entries, graph, node)

  prove every entry in entries {
    rules.needs(graph, entry.node, entry.node) and every from: Int, to: Int {
      if rules.needs(graph, entry.node, from) and has_link(graph.immediate, from, to) {
        rules.needs(graph, entry.node, to)
      }
    }
  } by {
    network.reach_is_closed(graph.immediate, [entry.node])
  }

  if steps > 0 {
    prove every from in 0..graph.sizes.size {
      if has_link(graph.links(), from, node)
          and network.is_reached_in(graph.links(), graph.starts, from, steps - 1) {
        is_needed(entries, graph, node)
      }
    } by {
      used_is_needed(entries, graph, from, steps - 1)
      network.reached_after(graph.links(), graph.starts, from, network.Steps { count: steps - 1 })
    }
  }
}
