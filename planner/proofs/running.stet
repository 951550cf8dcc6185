// Lemmas that show that a walk misses nothing by stopping at the nodes that are certain to have
// run.

part of running

// Whether these nodes have each one that's due, among the entry's own and those that they link to.
spec fn is_walked(graph: Network, entry: Size, nodes: [Size]) -> Bool {
  (if numbered.is_due(graph, entry, entry) { nodes.has(entry) }) and every from: Size, to: Size {
    if nodes.has(from)
        and has_link(graph.immediate, from, to)
        and numbered.is_due(graph, entry, to) {
      nodes.has(to)
    }
  }
}

proof fn link_runs_with_its_node(graph: Network, entry: Size, from: Int, to: Int) {
  require has_link(graph.immediate, from, to), numbered.may_not_have_run(graph, entry, to)
  claim numbered.may_not_have_run(graph, entry, from)

  prove every route: Route {
    if numbered.arrives_unneeded(graph, route.entries, entry, to) {
      numbered.arrives_unneeded(graph, route.entries, entry, from)
    }
  } by {
    prove every earlier in route.entries {
      if numbered.needs(graph, earlier, from) { numbered.needs(graph, earlier, to) }
    } by {
      network.link_extends_reach(graph.immediate, [earlier], from, to)
    }
  }
}

proof fn walk_finds_in(graph: Network, entry: Size, nodes: [Size], node: Size, steps: Int) {
  require is_walked(graph, entry, nodes), numbered.may_not_have_run(graph, entry, node)
  require is_reached_in(graph.immediate, [entry], node, steps)
  decreases steps
  claim nodes.has(node)

  if steps > 0 {
    prove every from in 0..graph.sizes.size {
      if has_link(graph.immediate, from, node)
          and is_reached_in(graph.immediate, [entry], from, steps - 1) {
        nodes.has(node)
      }
    } by {
      link_runs_with_its_node(graph, entry, from, node)
      walk_finds_in(graph, entry, nodes, from, steps - 1)
    }
  }
}

proof fn walk_finds_all_that_is_due(graph: Network, entry: Size, nodes: [Size]) {
  require is_walked(graph, entry, nodes)
  claim every node: Size {
    if numbered.is_due(graph, entry, node) { nodes.has(node) }
  }

  prove every node: Size, steps: Steps {
    if is_reached_in(graph.immediate, [entry], node, steps.count)
        and numbered.may_not_have_run(graph, entry, node) {
      nodes.has(node)
    }
  } by {
    walk_finds_in(graph, entry, nodes, node, steps.count)
  }
}
