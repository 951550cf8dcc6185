// Lemmas that show that, with nothing merged, an entry loads just the nodes that it has to run.

part of planner

spec fn is_unmerged(layout: Layout, groups: [Group], survey: Survey) -> Bool {
  is_built(layout, groups, survey) and every group in groups { group.is_all_needed(survey) }
}

proof fn loaded_nodes_are_needed(layout: Layout, groups: [Group], survey: Survey) {
  require is_unmerged(layout, groups, survey)
  claim every entry: Size, node: Int {
    if rules.loads_node(layout, entry, node) { rules.needs(survey.graph, entry, node) }
  }

  loaders_are_listed(layout, groups, survey)
}

// No entry that needs a node can come before the first that loads it.
proof fn route_without_chunk_needs_none_of_it(
  layout: Layout,
  groups: [Group],
  survey: Survey,
  route: Route,
  entry: Size,
  chunk: Int,
  node: Int,
) {
  require is_built(layout, groups, survey), rules.is_in_chunk(layout.chunks, chunk, node)
  require rules.arrives_without(survey.graph, layout, route.entries, entry, chunk)
  claim rules.may_not_have_run(survey.graph, entry, node)

  prove every at in 0..route.entries.size - 1 {
    not rules.needs(survey.graph, route.entries[at], node)
  } by {
    route_has_entries(survey.graph, route.entries, at, survey)
    if survey.entries.find_where(listed => listed.node == route.entries[at]) is some(position) {
      route_loads_or_lacks(layout, groups, survey, route.entries, at, position, chunk)
    }
  }
}

proof fn loads_are_what_is_due(layout: Layout, groups: [Group], survey: Survey) {
  require is_unmerged(layout, groups, survey)
  claim rules.loads_just_what_is_due(survey.graph, layout)

  graph = survey.graph
  loaded_nodes_are_needed(layout, groups, survey)
  nothing_is_loaded_in_vain(layout, groups, survey)
  prove every entry: Size, chunk: Int, node: Int {
    if rules.loads_chunk(layout, entry, chunk) and rules.is_in_chunk(layout.chunks, chunk, node) {
      rules.may_not_have_run(graph, entry, node)
    }
  } by {
    prove rules.may_lack(graph, layout, entry, chunk)
    prove every route: Route {
      if rules.arrives_without(graph, layout, route.entries, entry, chunk) {
        rules.may_not_have_run(graph, entry, node)
      }
    } by {
      route_without_chunk_needs_none_of_it(layout, groups, survey, route, entry, chunk, node)
    }
  }

  // The route has to be served, and none of its earlier entries loads a node that it doesn't need.
  prove every route: Route, entry: Size, node: Int {
    if rules.arrives_unneeded(graph, route.entries, entry, node)
        and rules.needs(graph, entry, node) {
      rules.loads_node(layout, entry, node)
    }
  } by {
    entry_is_served(layout, groups, survey, route.entries, route.entries.size - 1)
  }
}
