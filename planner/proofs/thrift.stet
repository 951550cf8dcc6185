// Lemmas that show that a layout loads nothing in vain, and has no chunks that should be one.

part of planner

proof fn route_arrives_without(
  layout: Layout,
  groups: [Group],
  survey: Survey,
  chunk: Int,
  at: Int,
  steps: Int,
) {
  require is_built(layout, groups, survey), 0 <= chunk < groups.size, 0 <= at < survey.entries.size
  require survey.routes.has_route_in(groups[chunk].lacking, at, steps)
  decreases steps
  claim rules.may_lack(survey.graph, layout, survey.entries[at].node, chunk)

  entry = survey.entries[at].node
  if steps <= 0 {
    route_shows_lack(survey.graph, layout, Route { entries: [entry] }, entry, chunk)
  } else {
    loaders_are_listed(layout, groups, survey)
    prove every from, opener in survey.entries {
      if groups[chunk].lacking.has(from)
          and survey.routes.can_open(from, at)
          and survey.routes.has_route_in(groups[chunk].lacking, from, steps - 1) {
        rules.may_lack(survey.graph, layout, entry, chunk)
      }
    } by {
      route_arrives_without(layout, groups, survey, chunk, from, steps - 1)
      lack_is_passed_on(survey.graph, layout, opener.node, entry, chunk)
    }
  }
}

proof fn route_shows_lack(graph: Network, layout: Layout, route: Route, entry: Size, chunk: Int) {
  require rules.arrives_without(graph, layout, route.entries, entry, chunk)
  claim rules.may_lack(graph, layout, entry, chunk)
}

proof fn lack_is_passed_on(graph: Network, layout: Layout, opener: Size, entry: Size, chunk: Int) {
  require rules.may_lack(graph, layout, opener, chunk), not rules.loads_chunk(layout, opener, chunk)
  require rules.opens(graph, opener, entry)
  claim rules.may_lack(graph, layout, entry, chunk)

  prove every route: Route {
    if rules.arrives_without(graph, layout, route.entries, opener, chunk) {
      rules.may_lack(graph, layout, entry, chunk)
    }
  } by {
    route_shows_lack(graph, layout, Route { entries: route.entries + [entry] }, entry, chunk)
  }
}

proof fn loaders_and_lackers_may_lack(
  layout: Layout,
  groups: [Group],
  survey: Survey,
  chunk: Int,
  at: Int,
) {
  require is_built(layout, groups, survey), 0 <= chunk < groups.size, 0 <= at < survey.entries.size
  require groups[chunk].is_loaded_by(at) or groups[chunk].lacking.has(at)
  claim rules.may_lack(survey.graph, layout, survey.entries[at].node, chunk)

  routes.routes_go_on(survey.routes, groups[chunk].lacking)
  prove survey.routes.has_route(groups[chunk].lacking, at)
  prove every steps: Steps {
    if survey.routes.has_route_in(groups[chunk].lacking, at, steps.count) {
      rules.may_lack(survey.graph, layout, survey.entries[at].node, chunk)
    }
  } by {
    route_arrives_without(layout, groups, survey, chunk, at, steps.count)
  }
}

proof fn nothing_is_loaded_in_vain(layout: Layout, groups: [Group], survey: Survey) {
  require is_built(layout, groups, survey)
  claim rules.loads_nothing_in_vain(survey.graph, layout)

  prove every node, list in layout.load_lists {
    every chunk in list.chunks {
      chunk < layout.chunks.size
        and rules.may_lack(survey.graph, layout, node, chunk)
        and any member in layout.chunks[chunk] { rules.needs(survey.graph, node, member) }
    }
  } by {
    if survey.entries.find_where(entry => entry.node == node) is some(at) {
      prove list.is_for(at, groups)
      prove any member in groups[chunk].nodes { survey.needs(at, member) }

      loaders_and_lackers_may_lack(layout, groups, survey, chunk, at)
    }
  }
}

proof fn chunks_have_own_loaders(layout: Layout, groups: [Group], survey: Survey) {
  require is_built(layout, groups, survey), grouping.have_own_loaders(groups)
  claim rules.has_no_twins(layout)

  prove every a, group in groups {
    every b, other in groups {
      every at: Int {
        if group.is_loaded_by(at) != other.is_loaded_by(at) {
          any entry: Size {
            rules.loads_chunk(layout, entry, a) != rules.loads_chunk(layout, entry, b)
          }
        }
      }
    }
  }
}

proof fn merging_is_finished(
  layout: Layout,
  groups: [Group],
  survey: Survey,
  min_size: Int,
  allowances: [Weight],
  room: [Weight],
) {
  require is_built(layout, groups, survey), merging.are_settled(groups, min_size, room)
  require allowances.size == survey.graph.sizes.size, room.size == survey.entries.size
  require every at, entry in survey.entries { room[at] == allowances[entry.node] }
  claim rules.is_fully_merged(survey.graph, min_size, allowances, layout)

  prove every a, host in groups {
    every b, guest in groups {
      every at, allowance in room {
        if host.would_pay(at, guest)
            and (guest.is_eager or total_extra(groups, at) + guest.size > allowance) {
          rules.is_blocked(survey.graph, allowances, layout, a, b)
        }
      }
    }
  } by {
    loaders_and_lackers_may_lack(layout, groups, survey, b, at)
    prove layout.load_lists.get(survey.entries[at].node) is some(list)
      and list.extra == total_extra(groups, at)
  }

  prove every a, host in groups {
    every b, guest in groups {
      if rules.is_had_with(survey.graph, layout, a, b) { host.has_loader_with(guest) }
    }
  } by {
    loaders_are_listed(layout, groups, survey)
    prove every at, entry in survey.entries {
      if guest.lacking.has(at) { rules.may_lack(survey.graph, layout, entry.node, b) }
    }
  }
}

proof fn eager_nodes_are_needed(layout: Layout, groups: [Group], survey: Survey) {
  require is_built(layout, groups, survey)
  claim rules.loads_nothing_eager_early(survey.graph, layout)
}
