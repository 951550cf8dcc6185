// Lemmas about the entries that load a group, and those that lack it.

part of grouping

spec fn Group.loaders(self) -> [Size] { @loads.map(load => load.entry) }

// Whether there are some nodes, and `users` are just the entries that need each.
spec fn is_share(nodes: [Size], users: [Size], survey: Survey) -> Bool {
  nodes.size > 0 and every node in nodes {
    node < survey.graph.sizes.size and every entry: Int {
      (any user in users { user == entry }) == survey.needs(entry, node)
    }
  }
}

pub proof fn same_loaders_mean_same_lacking(a: Group, b: Group, routes: Routes) {
  require a.is_routed(routes), b.is_routed(routes), a.has_loaders_of(b)
  claim every entry: Int { a.lacking.has(entry) == b.lacking.has(entry) }

  routes_stay_within(routes, a.lacking, b.lacking)
  routes_stay_within(routes, b.lacking, a.lacking)
}

proof fn different_keys_mean_own_loaders(groups: [Group]) {
  require every group in groups { are_in_order(group.loads) }
  require groups.all_distinct(group => group.loaders())
  claim have_own_loaders(groups)

  prove every a in groups {
    every b in groups {
      if a.has_loaders_of(b) { identical(a.loaders(), b.loaders()) }
    }
  } by {
    prove every entry in a.loaders() { a.is_loaded_by(entry) and b.loaders().has(entry) }
    prove every entry in b.loaders() { b.is_loaded_by(entry) and a.loaders().has(entry) }
    same_members_sorted(a.loaders(), b.loaders(), (x, y) => x < y)
  }
}
