// Puts the nodes that the same entries load into one group. Here an entry is a position in the list
// of entries.

part proofs/grouping

import bitset { BitSet }
import ./entries
import ./network
import ./routes { Routes, routes_stay_within }
import ./rules { occurrences }
import ./sharing { Share }
import ./survey { Survey }

// A chunk in the making.
pub data Group {
  nodes: List<Size>,
  size: Int,
  is_eager: Bool,
  loads: List<Load>,  // In order of entry.
  lacking: BitSet,    // The entries that can be open without it.
}

// An entry that loads a group, and the weight of the nodes in it that the entry doesn't need.
pub data Load { entry: Size, extra: Int }

pub spec fn Group.is_loaded_by(self, entry: Int) -> Bool {
  any load in @loads { load.entry == entry }
}

pub spec fn Group.has_loaders_of(self, other: Group) -> Bool {
  every entry: Int { @is_loaded_by(entry) == other.is_loaded_by(entry) }
}

pub spec fn extra_in(loads: [Load], entry: Int) -> Int {
  loads.sum(load => if load.entry == entry { load.extra } else { 0 })
}

pub spec fn are_in_order(loads: [Load]) -> Bool {
  every later, load in loads {
    every at in 0..later { loads[at].entry < load.entry }
  }
}

// Every route passes entries that lack the group until it comes to one that loads it.
pub spec fn Group.is_routed(self, routes: Routes) -> Bool {
  are_in_order(@loads) and routes.is_connected(@lacking) and every entry: Int {
    @is_loaded_by(entry) == (routes.is_next(@lacking, entry) and not @lacking.has(entry))
  }
}

// The entries that lack the group need none of it, and those that load it need some.
pub spec fn Group.meets_needs(self, survey: Survey) -> Bool {
  (every entry: Int {
    if @lacking.has(entry) {
      every node in @nodes { not survey.needs(entry, node) }
    }
  })
    and every load in @loads {
      any node in @nodes { survey.needs(load.entry, node) }
    }
}

pub spec fn Group.is_weighed(self, survey: Survey) -> Bool {
  @nodes.size > 0
    and (every node in @nodes { node < survey.graph.sizes.size })
    and 0 <= @size == survey.graph.weight(@nodes)
    and every load in @loads {
      load.entry < survey.entries.size
        and 0 <= load.extra <= @size
        and load.extra == survey.unneeded_weight(load.entry, @nodes)
    }
}

// The group is eager if any of its nodes is, and each entry that loads it needs all of those.
pub spec fn Group.is_marked(self, survey: Survey) -> Bool {
  @is_eager == survey.graph.has_eager(@nodes) and every node in @nodes {
    every entry: Int {
      if survey.graph.is_eager(node) and @is_loaded_by(entry) { survey.needs(entry, node) }
    }
  }
}

pub spec fn Group.is_sound(self, survey: Survey) -> Bool {
  @is_routed(survey.routes) and @meets_needs(survey) and @is_weighed(survey) and @is_marked(survey)
}

// Whether these groups are sound, and hold each needed node once.
pub spec fn are_groups(groups: [Group], survey: Survey) -> Bool {
  (every group in groups { group.is_sound(survey) })
    and groups.sum(group => group.size) <= Int.max_value()
    and every node in 0..survey.graph.sizes.size {
      groups.sum(group => occurrences(group.nodes, node))
        == if rules.is_used(survey.graph, node) { 1 } else { 0 }
    }
}

pub spec fn have_own_loaders(groups: [Group]) -> Bool {
  every a, group in groups {
    every b, other in groups { a == b or not group.has_loaders_of(other) }
  }
}

pub spec fn Group.wastes_nothing(self) -> Bool {
  every load in @loads { load.extra == 0 }
}

// This says more than `wastes_nothing` does, since a node's size may be 0.
pub spec fn Group.is_all_needed(self, survey: Survey) -> Bool {
  every node in @nodes {
    every entry: Int {
      if @is_loaded_by(entry) { survey.needs(entry, node) }
    }
  }
}

// Returns groups that hold each needed node once, and give no entry any extra weight.
internal fn group_nodes(survey: Survey) -> List<Group> {
  claim are_groups(result, survey) and have_own_loaders(result)
  claim every group in result { group.wastes_nothing() and group.is_all_needed(survey) }

  // Nodes that different entries need can still have the same loaders.
  var groups = Map<List<Size>, Group>()
  for at, share in survey.shares {
    invariant every loaders, group in groups {
      group.is_sound(survey) and group.wastes_nothing() and identical(loaders, group.loaders())
    }

    invariant every _, group in groups { group.is_all_needed(survey) }
    invariant groups.values().sum(group => group.size)
      == survey.shares[..at].sum(done => survey.graph.weight(done.nodes))
    invariant every node in 0..survey.graph.sizes.size {
      groups.values().sum(group => occurrences(group.nodes, node))
        == survey.shares[..at].sum(done => occurrences(done.nodes, node))
    }

    added = new_group(share, survey)
    loaders = added.loads.map(load => load.entry)
    if edit groups.get(loaders) is some(group) {
      group.absorb(added, survey)
    } else {
      groups[loaders] = added
    }
  }

  listed = groups.values()
  proof different_keys_mean_own_loaders(listed)
  listed
}

fn new_group(share: Share, survey: Survey) -> Group {
  proved require share.is_sound(survey.entries, survey.graph)
  proved require survey.graph.weight(share.nodes) <= Int.max_value()
  claim result.nodes == share.nodes and result.is_sound(survey) and result.wastes_nothing()
  claim result.is_all_needed(survey)

  coverage = survey.routes.cover(share.users)
  loaders = coverage.loaders.list()
  loads = loaders.map(entry => Load { entry, extra: 0 })
  prove every load in loads { survey.unneeded_weight(load.entry, share.nodes) == 0 }

  size = survey.graph.weigh(share.nodes)
  is_eager = survey.graph.is_any_eager(share.nodes)
  Group { nodes: share.nodes, size, is_eager, loads, lacking: coverage.lacking }
}

// Takes in the nodes of a group that the same entries load.
fn Group.absorb(edit self, other: Group, survey: Survey) {
  proved require @is_sound(survey), other.is_sound(survey), identical(@loaders(), other.loaders())
  proved require @wastes_nothing(), other.wastes_nothing(), @size + other.size <= Int.max_value()
  claim @nodes == old @nodes + other.nodes and @size == old @size + other.size
  claim identical(@loads, old @loads) and @is_sound(survey)
  claim if (old self).is_all_needed(survey) and other.is_all_needed(survey) {
    @is_all_needed(survey)
  }

  prove every at, load in @loads {
    load.entry == @loaders()[at] and other.loads[at].entry == load.entry
  }

  proof same_loaders_mean_same_lacking(self, other, survey.routes)
  @nodes.extend(other.nodes)
  @size += other.size
  @is_eager = @is_eager or other.is_eager
}

// Whether an entry would have to take on all of `guest`, were that joined to this group.
pub spec fn Group.would_pay(self, entry: Int, guest: Group) -> Bool {
  @is_loaded_by(entry) and guest.lacking.has(entry)
}

// Whether some entry would have to take on an eager `guest`, were that joined to this group.
pub spec fn Group.is_barred_from(self, guest: Group) -> Bool {
  guest.is_eager and any load in @loads { guest.lacking.has(load.entry) }
}

// Whether some entry that loads this group also loads `other`, or is certain to have it already.
pub spec fn Group.has_loader_with(self, other: Group) -> Bool {
  any load in @loads { not other.lacking.has(load.entry) }
}

// Whether this group is loaded by the first entry on each route that loaded `a` or `b`.
pub spec fn Group.is_join_of(self, a: Group, b: Group, routes: Routes) -> Bool {
  @is_routed(routes) and every entry: Int {
    @is_loaded_by(entry)
        == (routes.is_next(@lacking, entry) and (a.is_loaded_by(entry) or b.is_loaded_by(entry)))
      and (not @lacking.has(entry) or (a.lacking.has(entry) and b.lacking.has(entry)))
  }
}

// Returns one group with the nodes of both. An entry that loaded one of them needn't load the
// result, if every route to it now does.
internal fn Group.joined(take self, other: Group, survey: Survey) -> Group {
  proved require @is_sound(survey), other.is_sound(survey), @size + other.size <= Int.max_value()
  proved require not @is_barred_from(other), not other.is_barred_from(self)
  claim result.nodes == old @nodes + other.nodes and result.size == old @size + other.size
  claim result.is_sound(survey) and result.is_join_of(old self, other, survey.routes)
  claim every entry: Int {
    extra_in(result.loads, entry)
      <= extra_in(old @loads, entry)
        + extra_in(other.loads, entry)
        + (if (old self).would_pay(entry, other) { other.size } else { 0 })
        + (if other.would_pay(entry, old self) { old @size } else { 0 })
  }

  spec first = self
  coverage = survey.routes.cover(either_loaders(self, other))
  proof routes_stay_within(survey.routes, coverage.lacking, @lacking)
  proof routes_stay_within(survey.routes, coverage.lacking, other.lacking)

  loads = joined_loads(coverage.loaders, self, other, survey)
  @nodes.extend(other.nodes)
  joined = Group {
    nodes: take @nodes,
    size: @size + other.size,
    is_eager: @is_eager or other.is_eager,
    loads,
    lacking: coverage.lacking,
  }

  prove joined.is_routed(survey.routes)
  prove joined.meets_needs(survey)
  proof joining_charges_fairly(joined, first, other, survey)
  joined
}

fn either_loaders(a: Group, b: Group) -> BitSet {
  claim every entry: Int {
    result.has(entry) == (a.is_loaded_by(entry) or b.is_loaded_by(entry))
  }

  var loaders = BitSet.of(a.loads.map(load => load.entry))
  loaders.add_all(BitSet.of(b.loads.map(load => load.entry)))
  loaders
}

fn joined_loads(loaders: BitSet, a: Group, b: Group, survey: Survey) -> List<Load> {
  proved require a.is_sound(survey), b.is_sound(survey), a.size + b.size <= Int.max_value()
  proved require every entry: Int {
    if loaders.has(entry) {
      (a.is_loaded_by(entry) or a.lacking.has(entry))
        and (b.is_loaded_by(entry) or b.lacking.has(entry))
    }
  }

  claim are_in_order(result)
  claim every entry: Int {
    (any load in result { load.entry == entry }) == loaders.has(entry)
  }

  claim every load in result {
    0 <= load.extra <= a.size + b.size
      and load.extra
        == survey.unneeded_weight(load.entry, a.nodes) + survey.unneeded_weight(load.entry, b.nodes)
  }

  listed = loaders.list()
  loads = listed.map(entry => Load {
    entry,
    extra: a.extra_for(entry, survey) + b.extra_for(entry, survey),
  })

  prove every at, load in loads { load.entry == listed[at] }
  loads
}

// The weight here that's of no use to an entry that loads a joined group. If the entry didn't load
// this part, it needs none of it, since it would otherwise be certain to have the whole already.
fn Group.extra_for(self, entry: Size, survey: Survey) -> Int {
  proved require @is_sound(survey), @is_loaded_by(entry) or @lacking.has(entry)
  claim 0 <= result <= @size and result == survey.unneeded_weight(entry, @nodes)

  at = @loads.partition_point(load => load.entry < entry)
  if @loads.get(at) is some(load) and load.entry == entry { load.extra } else { @size }
}
