// Lemmas that show that an outlook finds just the candidates that the rules give, by name.

part of ahead

// The caller's graph and plan, with the name of the entry at each position, and their routes.
spec data Site {
  nodes: List<Node>,
  entry_points: List<Text>,
  plan: Plan,
  names: List<Text>,
  routes: Routes,
}

spec fn Outlook.site(self) -> Site {
  Site { nodes: @nodes, entry_points: @entry_points, plan: @plan, names: @names, routes: @routes }
}

spec fn Site.is_sound(self) -> Bool {
  @names.all_distinct(name => name)
    and @routes.count() == @names.size
    and (every name: Text {
      @names.has(name) == rules.is_entry(@nodes, @entry_points, name)
    })
    and (every name in @entry_points { @names.has(name) })
    and rules.lists_each_entry(@nodes, @entry_points, @plan)
    and every at, name in @names {
      @routes.is_start(at) == @entry_points.has(name)
        and (every next: Text {
          if rules.opens(@nodes, name, next) { @names.has(next) }
        })
        and every to, next in @names { @routes.can_open(at, to) == rules.opens(@nodes, name, next) }
    }
}

spec fn Site.may_lack(self, entry: Text, chunk: Int) -> Bool {
  rules.may_lack(@nodes, @entry_points, @plan, entry, chunk)
}

spec fn Site.is_candidate(self, entry: Text, chunk: Int) -> Bool {
  rules.is_candidate(@nodes, @entry_points, @plan, entry, chunk)
}

// Whether the entry at this position loads a chunk.
spec fn Site.loads(self, at: Int, chunk: Int) -> Bool {
  0 <= at < @names.size and rules.loads(@plan, @names[at], chunk)
}

spec fn is_loader(entries: [EntryPlan], positions: Map<Text, Size>, at: Int, chunk: Int) -> Bool {
  any entry in entries {
    positions.get(entry.name) is some(found)
      and found == at
      and any listed in entry.loads { listed == chunk }
  }
}

spec fn Prospect.is_of(self, site: Site) -> Bool {
  @chunk < site.plan.chunks.size
    and @size == site.plan.chunks[@chunk].size
    and not site.plan.chunks[@chunk].is_eager
    and (every at: Int { @loaders.has(at) == site.loads(at, @chunk) })
    and every at, name in site.names {
      @lacking.has(at) == (not site.loads(at, @chunk) and site.may_lack(name, @chunk))
    }
}

spec fn are_by_size(prospects: [Prospect]) -> Bool {
  prospects.all_distinct(prospect => prospect.chunk) and every later, prospect in prospects {
    every at in 0..later { prospects[at].size <= prospect.size }
  }
}

spec fn are_prospects(prospects: [Prospect], site: Site) -> Bool {
  are_by_size(prospects) and every prospect in prospects { prospect.is_of(site) }
}

spec fn are_some_of(kept: [Prospect], prospects: [Prospect]) -> Bool {
  are_by_size(kept) and every prospect in kept {
    any given in prospects { identical(given, prospect) }
  }
}

spec fn has_each_safe_chunk(prospects: [Prospect], plan: Plan) -> Bool {
  every at, chunk in plan.chunks {
    chunk.is_eager or any prospect in prospects { prospect.chunk == at }
  }
}

spec fn Candidate.is_of(self, site: Site, entry: Text) -> Bool {
  site.is_candidate(entry, @chunk) and @size == site.plan.chunks[@chunk].size
}

spec fn are_candidates(candidates: [Candidate], site: Site, basket: Basket) -> Bool {
  basket.entry < site.names.size
    and candidates.all_distinct(candidate => candidate.chunk)
    and every candidate in candidates {
      candidate.is_of(site, site.names[basket.entry]) and not basket.taken.has(candidate.chunk)
    }
}

// Whether a prospect is among the candidates, if it could still go in the basket.
spec fn is_offered(
  prospect: Prospect,
  candidates: [Candidate],
  site: Site,
  basket: Basket,
) -> Bool {
  if basket.entry < site.names.size
      and site.is_candidate(site.names[basket.entry], prospect.chunk)
      and prospect.size <= basket.left
      and not basket.taken.has(prospect.chunk) {
    any candidate in candidates { candidate.chunk == prospect.chunk }
  }
}

spec fn Basket.is_sound(self, site: Site) -> Bool {
  @entry < site.names.size
    and (every to: Int { @opened.has(to) == site.routes.can_open(@entry, to) })
    and @chunks.all_distinct(chunk => chunk)
    and (every chunk in @chunks { site.is_candidate(site.names[@entry], chunk) })
    and (every chunk: Size { @taken.has(chunk) == @chunks.has(chunk) })
    and @left == @budget - rules.total_size(site.plan, @chunks)
}

spec fn Basket.extends(self, before: Basket) -> Bool {
  @entry == before.entry
    and @budget == before.budget
    and @left <= before.left
    and every chunk: Size {
      if before.taken.has(chunk) { @taken.has(chunk) }
    }
}

spec fn Basket.is_done_with(self, candidate: Candidate) -> Bool {
  @taken.has(candidate.chunk) or candidate.size > @left
}

proof fn routes_carry_over(site: Site, graph: Network, names: [Text], entries: [Entry]) {
  require is_equivalent(graph, site.nodes, site.entry_points, names), are_entries(entries, graph)
  require every node: Int {
    is_needed(entries, graph, node) == numbered.is_used(graph, node)
  }

  require site.routes.are_among(entries, graph), site.names.size == entries.size
  require every at, entry in entries { site.names[at] == names[entry.node] }
  require rules.lists_each_entry(site.nodes, site.entry_points, site.plan)
  claim site.is_sound()

  prove every node, name in names { site.names.has(name) == is_listed(entries, node) }
  prove every entry in entries {
    every next, name in names {
      if numbered.opens(graph, entry.node, next) { site.names.has(name) }
    }
  }
}

// Whether these are the entries that a route can come to without passing one that loads the chunk.
spec fn Site.is_covered(self, chunk: Int, lacking: BitSet) -> Bool {
  @routes.is_connected(lacking) and every at: Int {
    lacking.has(at) == (@routes.is_next(lacking, at) and not @loads(at, chunk))
  }
}

spec fn Site.is_among(self, set: BitSet, entry: Text) -> Bool {
  any at, name in @names { name == entry and set.has(at) }
}

spec fn Site.arrives_without(self, route: [Text], entry: Text, chunk: Int) -> Bool {
  rules.is_route(@nodes, @entry_points, route)
    and route.last() == entry
    and every at in 0..route.size - 1 { not rules.loads(@plan, route[at], chunk) }
}

proof fn route_shows_lack(site: Site, route: rules.Route, entry: Text, chunk: Int) {
  require site.arrives_without(route.entries, entry, chunk)
  claim site.may_lack(entry, chunk)
}

proof fn lack_is_passed_on(site: Site, opener: Text, entry: Text, chunk: Int) {
  require site.may_lack(opener, chunk), not rules.loads(site.plan, opener, chunk)
  require rules.opens(site.nodes, opener, entry)
  claim site.may_lack(entry, chunk)

  prove every route: rules.Route {
    if site.arrives_without(route.entries, opener, chunk) { site.may_lack(entry, chunk) }
  } by {
    route_shows_lack(site, rules.Route { entries: route.entries + [entry] }, entry, chunk)
  }
}

proof fn lacker_has_a_route(site: Site, chunk: Int, lacking: BitSet, at: Int, steps: Int) {
  require site.is_sound(), site.is_covered(chunk, lacking), 0 <= at < site.names.size
  require site.routes.has_route_in(lacking, at, steps)
  decreases steps
  claim site.may_lack(site.names[at], chunk)

  entry = site.names[at]
  if steps <= 0 {
    route_shows_lack(site, rules.Route { entries: [entry] }, entry, chunk)
  } else {
    prove every from, opener in site.names {
      if lacking.has(from)
          and site.routes.can_open(from, at)
          and site.routes.has_route_in(lacking, from, steps - 1) {
        site.may_lack(entry, chunk)
      }
    } by {
      lacker_has_a_route(site, chunk, lacking, from, steps - 1)
      lack_is_passed_on(site, opener, entry, chunk)
    }
  }
}

// On a route where nothing loads the chunk, every entry lacks it.
proof fn route_has_lackers(site: Site, chunk: Int, lacking: BitSet, route: rules.Route, at: Int) {
  require site.is_sound(), site.is_covered(chunk, lacking), 0 <= at < route.entries.size
  require rules.is_route(site.nodes, site.entry_points, route.entries)
  require every entry in route.entries { not rules.loads(site.plan, entry, chunk) }
  decreases at
  claim site.is_among(lacking, route.entries[at])

  entry = route.entries[at]
  before = route.entries[..at]
  if before.find_where(opener => rules.opens(site.nodes, opener, entry)) is some(earlier) {
    route_has_lackers(site, chunk, lacking, route, earlier)
    lacker_opens_lacker(site, chunk, lacking, route.entries[earlier], entry)
  }
}

proof fn lacker_opens_lacker(site: Site, chunk: Int, lacking: BitSet, opener: Text, entry: Text) {
  require site.is_sound(), site.is_covered(chunk, lacking), site.is_among(lacking, opener)
  require rules.opens(site.nodes, opener, entry), not rules.loads(site.plan, entry, chunk)
  claim site.is_among(lacking, entry)

  prove site.names.has(entry)
}

proof fn lacking_is_exact(site: Site, chunk: Int, lacking: BitSet) {
  require site.is_sound(), site.is_covered(chunk, lacking)
  claim every at, name in site.names {
    lacking.has(at) == (not site.loads(at, chunk) and site.may_lack(name, chunk))
  }

  prove every at, name in site.names {
    every steps: Steps {
      if site.routes.has_route_in(lacking, at, steps.count) { site.may_lack(name, chunk) }
    }
  } by {
    lacker_has_a_route(site, chunk, lacking, at, steps.count)
  }

  prove every at, name in site.names {
    every route: rules.Route {
      if site.arrives_without(route.entries, name, chunk) and not site.loads(at, chunk) {
        lacking.has(at)
      }
    }
  } by {
    route_has_lackers(site, chunk, lacking, route, route.entries.size - 1)
  }
}

proof fn prospect_tells_candidate(prospect: Prospect, site: Site, entry: Int, opened: BitSet) {
  require site.is_sound(), prospect.is_of(site), 0 <= entry < site.names.size
  require every to: Int { opened.has(to) == site.routes.can_open(entry, to) }
  claim site.is_candidate(site.names[entry], prospect.chunk)
    == (prospect.lacking.has(entry) and any to: Int { prospect.loaders.has(to) and opened.has(to) })
}
