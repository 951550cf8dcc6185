// Lemmas that lead from sound groups to the rules of a layout.

part of planner

spec fn is_built(layout: Layout, groups: [Group], survey: Survey) -> Bool {
  are_groups(groups, survey) and layout.is_made_of(groups, survey)
}

proof fn each_node_has_one_place(layout: Layout, groups: [Group], survey: Survey) {
  require is_built(layout, groups, survey), rules.is_ascending(layout.unreached)
  require rules.is_unreached_exact(survey.graph, layout)
  claim rules.is_partition(survey.graph, layout)

  prove every node in 0..survey.graph.sizes.size {
    layout.chunks.sum(chunk => occurrences(chunk, node)) + occurrences(layout.unreached, node) == 1
  } by {
    prove layout.chunks.sum(chunk => occurrences(chunk, node))
      == groups.sum(group => occurrences(group.nodes, node))
  }
}

proof fn loaders_are_listed(layout: Layout, groups: [Group], survey: Survey) {
  require is_built(layout, groups, survey)
  claim every at, entry in survey.entries {
    every chunk, group in groups {
      rules.loads_chunk(layout, entry.node, chunk) == group.is_loaded_by(at)
    }
  }
}

proof fn route_has_entries(graph: Network, route: [Size], at: Int, survey: Survey) {
  require identical(graph, survey.graph), rules.is_route(graph, route), 0 <= at < route.size
  decreases at
  claim is_listed(survey.entries, route[at])

  prove every earlier in 0..at {
    if rules.opens(graph, route[earlier], route[at]) { rules.is_entry(graph, route[at]) }
  } by {
    route_has_entries(graph, route, earlier, survey)
  }
}

// At each place on a route, a chunk has been loaded, or else the entry there is one that lacks it.
proof fn route_loads_or_lacks(
  layout: Layout,
  groups: [Group],
  survey: Survey,
  route: [Size],
  at: Int,
  position: Int,
  chunk: Int,
) {
  require is_built(layout, groups, survey),
    rules.is_route(survey.graph, route),
    0 <= at < route.size
  require 0 <= position < survey.entries.size, survey.entries[position].node == route[at]
  require 0 <= chunk < groups.size
  require every loader in 0..=at { not rules.loads_chunk(layout, route[loader], chunk) }
  decreases at
  claim groups[chunk].lacking.has(position)

  prove every earlier in 0..at {
    if rules.opens(survey.graph, route[earlier], route[at]) {
      survey.routes.is_next(groups[chunk].lacking, position)
    }
  } by {
    route_has_entries(survey.graph, route, earlier, survey)
    if survey.entries.find_where(entry => entry.node == route[earlier]) is some(opener) {
      route_loads_or_lacks(layout, groups, survey, route, earlier, opener, chunk)
    }
  }
}

proof fn used_node_has_a_group(groups: [Group], survey: Survey, node: Int) {
  require are_groups(groups, survey),
    0 <= node < survey.graph.sizes.size,
    rules.is_used(survey.graph, node)
  claim any group in groups {
    any member in group.nodes { member == node }
  }

  prove any group in groups { occurrences(group.nodes, node) != 0 }
}

proof fn entry_is_served(layout: Layout, groups: [Group], survey: Survey, route: [Size], at: Int) {
  require is_built(layout, groups, survey),
    rules.is_route(survey.graph, route),
    0 <= at < route.size
  claim rules.is_served(survey.graph, layout, route, at)

  route_has_entries(survey.graph, route, at, survey)
  if survey.entries.find_where(entry => entry.node == route[at]) is some(position) {
    prove every node: Int {
      if rules.needs(survey.graph, route[at], node) {
        any chunk: Int {
          rules.is_in_chunk(layout.chunks, chunk, node)
            and any loader in 0..=at { rules.loads_chunk(layout, route[loader], chunk) }
        }
      }
    } by {
      used_node_has_a_group(groups, survey, node)
      if groups.find_where(group => any member in group.nodes { member == node }) is some(home) {
        prove rules.is_in_chunk(layout.chunks, home, node)
          and not groups[home].lacking.has(position)
        if every loader in 0..=at { not rules.loads_chunk(layout, route[loader], home) } {
          route_loads_or_lacks(layout, groups, survey, route, at, position, home)
        }
      }
    }
  }
}

proof fn every_route_is_served(layout: Layout, groups: [Group], survey: Survey) {
  require is_built(layout, groups, survey)
  claim rules.is_every_route_served(survey.graph, layout)

  prove every route: List<Size> {
    if rules.is_route(survey.graph, route) {
      every at in 0..route.size { rules.is_served(survey.graph, layout, route, at) }
    }
  } by {
    prove every at in 0..route.size { rules.is_served(survey.graph, layout, route, at) } by {
      entry_is_served(layout, groups, survey, route, at)
    }
  }
}

proof fn extra_is_exact(
  layout: Layout,
  groups: [Group],
  survey: Survey,
  at: Int,
  chunks: [Size],
  count: Size,
) {
  require is_built(layout, groups, survey), 0 <= at < survey.entries.size, count <= groups.size
  require rules.is_ascending(chunks),
    every chunk in chunks { chunk < count and groups[chunk].is_loaded_by(at) }
  require every chunk in 0..count {
    if groups[chunk].is_loaded_by(at) {
      any listed in chunks { listed == chunk }
    }
  }

  decreases count
  claim total_extra(groups[..count], at)
    == rules.extra_weight(survey.graph, layout, survey.entries[at].node, chunks)

  if count > 0 {
    last = groups[count - 1]
    grouping.extra_is_unneeded_weight(last, survey, at)
    prove survey.unneeded_weight(at, last.nodes)
      == rules.unneeded_weight(survey.graph, survey.entries[at].node, last.nodes)
    if last.is_loaded_by(at) {
      prove chunks[chunks.size - 1] == count - 1
      extra_is_exact(layout, groups, survey, at, chunks[..chunks.size - 1], count - 1)
    } else {
      extra_is_exact(layout, groups, survey, at, chunks, count - 1)
    }
  }
}

proof fn allowances_are_kept(
  layout: Layout,
  groups: [Group],
  survey: Survey,
  allowances: [Weight],
) {
  require is_built(layout, groups, survey),
    allowances.size == survey.graph.sizes.size,
    groups.size <= 1 << 48
  require every at, entry in survey.entries { total_extra(groups, at) <= allowances[entry.node] }
  claim rules.is_within_allowances(survey.graph, allowances, layout)

  prove every node, list in layout.load_lists {
    node < allowances.size
      and list.extra <= allowances[node]
      and list.extra == rules.extra_weight(survey.graph, layout, node, list.chunks)
  } by {
    if survey.entries.find_where(entry => entry.node == node) is some(at) {
      extra_is_exact(layout, groups, survey, at, list.chunks, groups.size)
    }
  }
}

proof fn load_is_within_total(
  layout: Layout,
  groups: [Group],
  survey: Survey,
  chunks: [Size],
  count: Size,
) {
  require is_built(layout, groups, survey), count <= groups.size
  require rules.is_ascending(chunks), every chunk in chunks { chunk < count }
  decreases count
  claim rules.load_weight(survey.graph, layout, chunks) <= groups[..count].sum(group => group.size)

  if count > 0 {
    rest = if chunks.last() == count - 1 { chunks[..chunks.size - 1] } else { chunks }
    load_is_within_total(layout, groups, survey, rest, count - 1)
  }
}

proof fn layout_is_well_formed(layout: Layout, groups: [Group], survey: Survey) {
  require is_built(layout, groups, survey), groups.size <= 1 << 48
  require every node in layout.unreached { node < survey.graph.sizes.size }
  claim rules.is_well_formed(survey.graph, layout)

  prove every node, list in layout.load_lists {
    node < survey.graph.sizes.size
      and rules.is_ascending(list.chunks)
      and rules.load_weight(survey.graph, layout, list.chunks) <= Int.max_value()
      and every chunk in list.chunks { chunk < layout.chunks.size }
  } by {
    if survey.entries.find_where(entry => entry.node == node) is some(at) {
      load_is_within_total(layout, groups, survey, list.chunks, groups.size)
    }
  }
}
