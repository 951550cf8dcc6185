// Lemmas that show that links lead to the same nodes, whether they go by number or by name.

part of numbering

// Whether `lists` has the nodes' links of this kind.
pub spec fn are_links(lists: [List<Size>], links: Links, nodes: [Node], names: [Text]) -> Bool {
  are_names(names, nodes) and lists.size == names.size and every node in nodes {
    (every to: Text {
      if rules.has_link(node, links, to) { names.has(to) }
    })
      and every from, name in names {
        if name == node.name {
          every to, target in names {
            network.has_link(lists, from, to) == rules.has_link(node, links, target)
          }
        }
      }
  }
}

pub proof fn members_agree(numbers: [Size], listed: [Text], names: [Text]) {
  require stands_for(numbers, listed, names), names.all_distinct(name => name)
  claim every name in listed { names.has(name) }
  claim every number, name in names {
    (any member in numbers { member == number }) == listed.has(name)
  }
}

proof fn node_is_copied(
  graph: Network,
  nodes: [Node],
  entry_points: [Text],
  names: [Text],
  node: Node,
  from: Int,
) {
  require is_numbered(graph, nodes, entry_points, names),
    0 <= from < names.size,
    names[from] == node.name
  require any listed in nodes { identical(listed, node) }
  claim graph.size_of(from) == rules.size_of(nodes, node.name)
  claim every to: Text {
    if rules.has_link(node, :both_kinds, to) { names.has(to) }
  }

  claim every to, target in names {
    network.has_link(graph.immediate, from, to) == node.immediate.has(target)
      and network.has_link(graph.deferred, from, to) == node.deferred.has(target)
  }

  members_agree(graph.immediate[from], node.immediate, names)
  members_agree(graph.deferred[from], node.deferred, names)
}

proof fn links_are_copied(graph: Network, nodes: [Node], entry_points: [Text], names: [Text]) {
  require is_numbered(graph, nodes, entry_points, names)
  claim are_links(graph.immediate, :immediate, nodes, names)
  claim are_links(graph.links(), :both_kinds, nodes, names)
  claim are_deferred_links(graph, nodes, names)
  claim every number, name in names { graph.size_of(number) == rules.size_of(nodes, name) }

  prove every node in nodes {
    every from, name in names {
      if name == node.name {
        graph.size_of(from) == rules.size_of(nodes, name)
          and (every to: Text {
            if rules.has_link(node, :both_kinds, to) { names.has(to) }
          })
          and every to, target in names {
            network.has_link(graph.immediate, from, to) == node.immediate.has(target)
              and network.has_link(graph.deferred, from, to) == node.deferred.has(target)
          }
      }
    }
  } by {
    node_is_copied(graph, nodes, entry_points, names, node, from)
  }
}

spec fn are_deferred_links(graph: Network, nodes: [Node], names: [Text]) -> Bool {
  every node in nodes {
    (every to in node.deferred { names.has(to) }) and every from, name in names {
      if name == node.name {
        every to, target in names {
          network.has_link(graph.deferred, from, to) == node.deferred.has(target)
        }
      }
    }
  }
}

proof fn steps_agree(
  lists: [List<Size>],
  links: Links,
  nodes: [Node],
  names: [Text],
  starts: [Size],
  start_names: [Text],
  steps: Int,
) {
  require are_links(lists, links, nodes, names), stands_for(starts, start_names, names)
  decreases steps
  claim every name: Text {
    if rules.is_reached_in(nodes, links, start_names, name, steps) { names.has(name) }
  }

  claim every number, name in names {
    network.is_reached_in(lists, starts, number, steps)
      == rules.is_reached_in(nodes, links, start_names, name, steps)
  }

  if steps > 0 {
    steps_agree(lists, links, nodes, names, starts, start_names, steps - 1)
  }
}

proof fn reach_agrees(
  lists: [List<Size>],
  links: Links,
  nodes: [Node],
  names: [Text],
  starts: [Size],
  start_names: [Text],
) {
  require are_links(lists, links, nodes, names), stands_for(starts, start_names, names)
  claim every name: Text {
    if rules.is_reached(nodes, links, start_names, name) { names.has(name) }
  }

  claim every number, name in names {
    network.is_reached(lists, starts, number) == rules.is_reached(nodes, links, start_names, name)
  }

  prove every steps: Steps {
    (every name: Text {
      if rules.is_reached_in(nodes, links, start_names, name, steps.count) { names.has(name) }
    })
      and every number, name in names {
        network.is_reached_in(lists, starts, number, steps.count)
          == rules.is_reached_in(nodes, links, start_names, name, steps.count)
      }
  } by {
    steps_agree(lists, links, nodes, names, starts, start_names, steps.count)
  }
}

proof fn needs_agree(graph: Network, nodes: [Node], names: [Text], entry: Size) {
  require are_links(graph.immediate, :immediate, nodes, names),
    are_deferred_links(graph, nodes, names)
  require entry < names.size <= 1 << 48
  claim every name: Text {
    if rules.needs(nodes, names[entry], name) or rules.opens(nodes, names[entry], name) {
      names.has(name)
    }
  }

  claim every number, name in names {
    numbered.needs(graph, entry, number) == rules.needs(nodes, names[entry], name)
  }

  claim every number, name in names {
    numbered.opens(graph, entry, number) == rules.opens(nodes, names[entry], name)
  }

  reach_agrees(graph.immediate, :immediate, nodes, names, [entry], [names[entry]])
}

proof fn entries_agree(graph: Network, nodes: [Node], entry_points: [Text], names: [Text]) {
  require are_links(graph.links(), :both_kinds, nodes, names),
    are_deferred_links(graph, nodes, names)
  require stands_for(graph.starts, entry_points, names), names.size <= 1 << 48
  claim every name: Text {
    if rules.is_entry(nodes, entry_points, name) { names.has(name) }
  }

  claim every number, name in names { graph.starts.has(number) == entry_points.has(name) }
  claim every number, name in names {
    numbered.is_used(graph, number) == rules.is_used(nodes, entry_points, name)
  }

  claim every number, name in names {
    numbered.is_entry(graph, number) == rules.is_entry(nodes, entry_points, name)
  }

  members_agree(graph.starts, entry_points, names)
  reach_agrees(graph.links(), :both_kinds, nodes, names, graph.starts, entry_points)
}

proof fn numbering_is_equivalent(
  graph: Network,
  nodes: [Node],
  entry_points: [Text],
  names: [Text],
) {
  require is_numbered(graph, nodes, entry_points, names), names.size <= 1 << 48
  claim is_equivalent(graph, nodes, entry_points, names)

  links_are_copied(graph, nodes, entry_points, names)
  entries_agree(graph, nodes, entry_points, names)
  prove every number, name in names {
    (every other: Text {
      if rules.needs(nodes, name, other) or rules.opens(nodes, name, other) { names.has(other) }
    })
      and every other, other_name in names {
        numbered.needs(graph, number, other) == rules.needs(nodes, name, other_name)
          and numbered.opens(graph, number, other) == rules.opens(nodes, name, other_name)
      }
  } by {
    needs_agree(graph, nodes, names, number)
  }
}
