// Lemmas that lead from the audit's check of each entry to every route, however long.

part of audit

spec fn holds(list: LoadList, chunk: Int) -> Bool {
  list.counts_on.has(chunk) or any listed in list.chunks { listed == chunk }
}

spec fn starts_afresh(graph: Network, layout: Layout) -> Bool {
  every start in graph.starts {
    layout.load_lists.get(start) is some(list)
      and every chunk: Int { not list.counts_on.has(chunk) }
  }
}

spec fn holds_needs(graph: Network, layout: Layout, entry: Size, list: LoadList) -> Bool {
  every node: Int {
    if rules.needs(graph, entry, node) {
      any chunk: Int {
        rules.is_in_chunk(layout.chunks, chunk, node) and holds(list, chunk)
      }
    }
  }
}

spec fn hands_over(graph: Network, layout: Layout, entry: Size, list: LoadList) -> Bool {
  every next: Size {
    if rules.opens(graph, entry, next) {
      layout.load_lists.get(next) is some(next_list) and every chunk: Int {
        if next_list.counts_on.has(chunk) { holds(list, chunk) }
      }
    }
  }
}

spec fn is_each_entry_sound(graph: Network, layout: Layout) -> Bool {
  starts_afresh(graph, layout) and every entry, list in layout.load_lists {
    holds_needs(graph, layout, entry, list) and hands_over(graph, layout, entry, list)
  }
}

// Whatever the entry at this place holds, the route has really loaded.
spec fn is_backed(layout: Layout, route: [Size], at: Int) -> Bool {
  0 <= at < route.size and layout.load_lists.get(route[at]) is some(list) and every chunk: Int {
    if holds(list, chunk) {
      any loader in 0..=at { rules.loads_chunk(layout, route[loader], chunk) }
    }
  }
}

proof fn route_is_backed(graph: Network, layout: Layout, route: [Size], at: Size) {
  require is_each_entry_sound(graph, layout), rules.is_route(graph, route), at < route.size
  decreases at
  claim is_backed(layout, route, at)

  prove every earlier in 0..at {
    if rules.opens(graph, route[earlier], route[at]) { is_backed(layout, route, at) }
  } by {
    route_is_backed(graph, layout, route, earlier)
  }
}

proof fn sound_entries_serve_routes(graph: Network, layout: Layout) {
  require is_each_entry_sound(graph, layout)
  claim rules.is_every_route_served(graph, layout)

  prove every route: List<Size> {
    if rules.is_route(graph, route) {
      every at in 0..route.size { rules.is_served(graph, layout, route, at) }
    }
  } by {
    prove every at in 0..route.size { rules.is_served(graph, layout, route, at) } by {
      route_is_backed(graph, layout, route, at)
    }
  }
}

spec fn are_homes(homes: [Size?], chunks: [List<Size>]) -> Bool {
  every node, home in homes {
    if home is some(chunk) { rules.is_in_chunk(chunks, chunk, node) }
  }
}
