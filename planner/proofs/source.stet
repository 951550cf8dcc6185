// Lemmas that carry routes and run lists over between names and numbers.

import ../../chunkplan { Node }
import ../../rules
import ../network { Network }
import ../numbering { are_links, is_equivalent, stands_for }
import ../rules as numbered

// The caller's graph, by name and by number.
pub spec data Source {
  nodes: List<Node>,
  entry_points: List<Text>,
  names: List<Text>,
  graph: Network,
}

spec fn Source.agrees(self) -> Bool { is_equivalent(@graph, @nodes, @entry_points, @names) }

pub spec fn Source.is_faithful(self) -> Bool {
  @agrees() and are_links(@graph.immediate, :immediate, @nodes, @names)
}

pub spec fn number_of(names: [Text], name: Text) -> Size {
  Size.of(names.find_where(each => each == name) else 0) else 0
}

proof fn route_has_names(source: Source, route: rules.Route, at: Int) {
  require source.agrees(), rules.is_route(source.nodes, source.entry_points, route.entries)
  require 0 <= at < route.entries.size
  decreases at
  claim source.names.has(route.entries[at])

  prove every earlier in 0..at { source.names.has(route.entries[earlier]) } by {
    route_has_names(source, route, earlier)
  }
}

pub proof fn route_is_numbered(source: Source, route: rules.Route, numbers: [Size]) {
  require source.agrees(), rules.is_route(source.nodes, source.entry_points, route.entries)
  require numbers == route.entries.map(entry => number_of(source.names, entry))
  claim stands_for(numbers, route.entries, source.names)
  claim numbered.is_route(source.graph, numbers)

  prove every at, entry in route.entries { source.names.has(entry) } by {
    route_has_names(source, route, at)
  }
}

proof fn route_shows_name(source: Source, route: rules.Route, entry: Text, name: Text) {
  require rules.arrives_unneeded(source.nodes, source.entry_points, route.entries, entry, name)
  claim rules.may_not_have_run(source.nodes, source.entry_points, entry, name)
}

proof fn route_shows_number(graph: Network, route: numbered.Route, entry: Size, node: Int) {
  require numbered.arrives_unneeded(graph, route.entries, entry, node)
  claim numbered.may_not_have_run(graph, entry, node)
}

proof fn certainty_agrees(source: Source, entry: Size, node: Size) {
  require source.agrees(), entry < source.names.size, node < source.names.size
  claim numbered.may_not_have_run(source.graph, entry, node) == rules.may_not_have_run(
    source.nodes,
    source.entry_points,
    source.names[entry],
    source.names[node],
  )

  Source { nodes, entry_points, names, graph } = source
  prove every route: numbered.Route {
    if numbered.arrives_unneeded(graph, route.entries, entry, node) {
      rules.may_not_have_run(nodes, entry_points, names[entry], names[node])
    }
  } by {
    prove every number in route.entries { number < names.size }
    named = route.entries.map(number => names.get(number) else "")
    route_shows_name(source, rules.Route { entries: named }, names[entry], names[node])
  }

  prove every route: rules.Route {
    if rules.arrives_unneeded(nodes, entry_points, route.entries, names[entry], names[node]) {
      numbered.may_not_have_run(graph, entry, node)
    }
  } by {
    numbers = route.entries.map(name => number_of(names, name))
    route_is_numbered(source, route, numbers)
    route_shows_number(graph, numbered.Route { entries: numbers }, entry, node)
  }
}

pub proof fn run_list_carries_over(source: Source, entry: Size, numbers: [Size], list: [Text]) {
  require source.is_faithful(), entry < source.names.size
  require numbered.is_run_list(source.graph, entry, numbers),
    stands_for(numbers, list, source.names)
  claim rules.is_run_list(source.nodes, source.entry_points, source.names[entry], list)

  Source { nodes, entry_points, names, graph } = source
  numbering.members_agree(numbers, list, names)
  prove every node, name in names {
    list.has(name)
      == (rules.needs(nodes, names[entry], name)
        and rules.may_not_have_run(nodes, entry_points, names[entry], name))
  } by {
    certainty_agrees(source, entry, node)
  }

  prove every later, to in list {
    every at in 0..later {
      if rules.has_immediate_link(nodes, list[at], to) { rules.needs(nodes, to, list[at]) }
    }
  } by {
    prove network.has_link(graph.immediate, numbers[at], numbers[later])
  }
}
