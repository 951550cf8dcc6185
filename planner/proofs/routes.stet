// Lemmas about the routes that pass only certain entries.

part of routes

spec fn are_positions(positions: Map<Size, Size>, entries: [Entry]) -> Bool {
  (every at, entry in entries { positions.get(entry.node) is some(found) and found == at })
    and every node, at in positions { at < entries.size and entries[at].node == node }
}

// Whether an entry needs the nodes of this share, and one of them has a deferred link to `next`.
spec fn share_opens(share: Share, graph: Network, entry: Int, next: Int) -> Bool {
  is_in(share.users, entry) and any node in share.nodes { has_link(graph.deferred, node, next) }
}

proof fn shares_open_what_entries_do(shares: [Share], entries: [Entry], graph: Network) {
  require are_entries(entries, graph),
    are_shares(shares, entries, graph),
    entries.size <= Size.max_items()
  require every node: Int {
    is_needed(entries, graph, node) == rules.is_used(graph, node)
  }

  claim every from, opener in entries {
    every next: Size {
      rules.opens(graph, opener.node, next)
        == any share in shares { share_opens(share, graph, from, next) }
    }
  }

  prove every node: Int {
    if rules.is_used(graph, node) and 0 <= node < graph.sizes.size {
      any share in shares {
        any member in share.nodes { member == node }
      }
    }
  }
}

spec fn is_within(set: BitSet, bound: BitSet) -> Bool {
  every entry: Int {
    if set.has(entry) { bound.has(entry) }
  }
}

spec fn is_queued(seen: BitSet, queue: [Size]) -> Bool {
  every entry: Int {
    seen.has(entry) == any queued in queue { queued == entry }
  }
}

// Whether all that these menus open has been seen, or is waiting in `offered`.
spec fn Routes.are_followed(self, menus: BitSet, seen: BitSet, offered: BitSet) -> Bool {
  every at, menu in @menus {
    every to: Int {
      if menus.has(at) and menu.has(to) { seen.has(to) or offered.has(to) }
    }
  }
}

proof fn route_after(routes: Routes, passed: BitSet, entry: Int, steps: Steps) {
  require routes.has_route_in(passed, entry, steps.count)
  claim routes.has_route(passed, entry)
}

pub proof fn routes_go_on(routes: Routes, passed: BitSet) {
  claim every entry: Int {
    if routes.is_start(entry) { routes.has_route(passed, entry) }
  }

  claim every from: Int, to: Int {
    if passed.has(from) and routes.has_route(passed, from) and routes.can_open(from, to) {
      routes.has_route(passed, to)
    }
  }

  prove every from: Int, to: Int, steps: Steps {
    if passed.has(from)
        and routes.has_route_in(passed, from, steps.count)
        and routes.can_open(from, to) {
      routes.has_route(passed, to)
    }
  } by {
    route_after(routes, passed, to, Steps { count: max(steps.count, 0) + 1 })
  }
}

// If a route through `passed` has no way to leave `bound`, it's a route through `bound` too.
pub proof fn routes_stay_within(routes: Routes, passed: BitSet, bound: BitSet) {
  require every entry: Int {
    if passed.has(entry) and routes.is_next(bound, entry) { bound.has(entry) }
  }

  claim every entry: Int {
    if routes.has_route(passed, entry) {
      routes.is_next(bound, entry) and routes.has_route(bound, entry)
    }
  }

  prove every entry: Int, steps: Steps {
    if routes.has_route_in(passed, entry, steps.count) {
      routes.is_next(bound, entry) and routes.has_route(bound, entry)
    }
  } by {
    route_stays_within(routes, passed, bound, entry, steps.count)
  }
}

proof fn route_stays_within(routes: Routes, passed: BitSet, bound: BitSet, entry: Int, steps: Int) {
  require every at: Int {
    if passed.has(at) and routes.is_next(bound, at) { bound.has(at) }
  }

  require routes.has_route_in(passed, entry, steps)
  decreases steps
  claim routes.is_next(bound, entry) and routes.has_route_in(bound, entry, steps)

  if steps > 0 {
    prove every from in 0..routes.count() {
      if routes.has_route_in(passed, from, steps - 1) {
        routes.is_next(bound, from) and routes.has_route_in(bound, from, steps - 1)
      }
    } by {
      route_stays_within(routes, passed, bound, from, steps - 1)
    }
  }
}
