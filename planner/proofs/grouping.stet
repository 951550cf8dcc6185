// Lemmas about the entries that load a group, and those that lack it.

part of grouping

spec fn Group.loaders(self) -> [Size] { @loads.map(load => load.entry) }

pub proof fn same_loaders_mean_same_lacking(a: Group, b: Group, routes: Routes) {
  require a.is_routed(routes), b.is_routed(routes), a.has_loaders_of(b)
  claim every entry: Int { a.lacking.has(entry) == b.lacking.has(entry) }

  routes_stay_within(routes, a.lacking, b.lacking)
  routes_stay_within(routes, b.lacking, a.lacking)
}

proof fn different_keys_mean_own_loaders(groups: [Group]) {
  require every group in groups { are_in_order(group.loads) }
  require groups.all_distinct(group => group.loaders())
  claim have_own_loaders(groups)

  prove every a in groups {
    every b in groups {
      if a.has_loaders_of(b) { identical(a.loaders(), b.loaders()) }
    }
  } by {
    prove every entry in a.loaders() { a.is_loaded_by(entry) and b.loaders().has(entry) }
    prove every entry in b.loaders() { b.is_loaded_by(entry) and a.loaders().has(entry) }
    same_members_sorted(a.loaders(), b.loaders(), (x, y) => x < y)
  }
}

proof fn extra_of_ordered_loads(loads: [Load], entry: Int) {
  require are_in_order(loads)
  claim every load in loads {
    if load.entry == entry { extra_in(loads, entry) == load.extra }
  }

  claim (any load in loads { load.entry == entry }) or extra_in(loads, entry) == 0

  if loads.size > 0 { extra_of_ordered_loads(loads[..loads.size - 1], entry) }
}

pub proof fn extra_is_unneeded_weight(group: Group, survey: Survey, entry: Int) {
  require group.is_sound(survey)
  claim 0 <= extra_in(group.loads, entry) <= group.size
  claim extra_in(group.loads, entry)
    == if group.is_loaded_by(entry) { survey.unneeded_weight(entry, group.nodes) } else { 0 }
  claim if network.is_in(group.lacking, entry) {
    survey.unneeded_weight(entry, group.nodes) == group.size
  }

  extra_of_ordered_loads(group.loads, entry)
}

proof fn joining_charges_fairly(joined: Group, a: Group, b: Group, survey: Survey) {
  require joined.is_sound(survey), a.is_sound(survey), b.is_sound(survey)
  require joined.is_join_of(a, b, survey.routes), joined.nodes == a.nodes + b.nodes
  claim every entry: Int {
    extra_in(joined.loads, entry)
      <= extra_in(a.loads, entry)
        + extra_in(b.loads, entry)
        + (if a.would_pay(entry, b) { b.size } else { 0 })
        + (if b.would_pay(entry, a) { a.size } else { 0 })
  } by {
    extra_is_unneeded_weight(joined, survey, entry)
    extra_is_unneeded_weight(a, survey, entry)
    extra_is_unneeded_weight(b, survey, entry)
  }
}

// Some route comes to an entry that needs the node, so the group is loaded on the way.
pub proof fn used_group_has_a_loader(group: Group, survey: Survey) {
  require group.is_sound(survey), rules.is_used(survey.graph, group.nodes[0])
  claim group.loads.size > 0

  if group.loads.size == 0 {
    prove every steps: network.Steps {
      not network.is_reached_in(
        survey.graph.links(),
        survey.graph.starts,
        group.nodes[0],
        steps.count,
      )
    } by {
      if network.is_reached_in(
        survey.graph.links(),
        survey.graph.starts,
        group.nodes[0],
        steps.count,
      ) {
        closed_set_needs_what_is_used(survey, group.lacking, group.nodes[0], steps.count)
      }
    }
  }
}

// If no route leaves a set of entries, each node that's reached is needed by one of them.
proof fn closed_set_needs_what_is_used(survey: Survey, set: BitSet, node: Int, steps: Int) {
  require every entry in 0..survey.entries.size {
    if survey.routes.is_next(set, entry) { set.has(entry) }
  }

  require network.is_reached_in(survey.graph.links(), survey.graph.starts, node, steps)
  decreases steps
  claim any entry: Int { set.has(entry) and survey.needs(entry, node) }

  graph = survey.graph
  prove every entry in survey.entries {
    rules.needs(graph, entry.node, entry.node) and every from: Int, to: Int {
      if rules.needs(graph, entry.node, from) and network.has_link(graph.immediate, from, to) {
        rules.needs(graph, entry.node, to)
      }
    }
  } by {
    network.reach_is_closed(graph.immediate, [entry.node])
  }

  if steps > 0 {
    prove every from in 0..graph.sizes.size {
      if network.has_link(graph.links(), from, node)
          and network.is_reached_in(graph.links(), graph.starts, from, steps - 1) {
        any entry: Int { set.has(entry) and survey.needs(entry, node) }
      }
    } by {
      closed_set_needs_what_is_used(survey, set, from, steps - 1)
      if network.has_link(graph.deferred, from, node) {
        prove entries.is_listed(survey.entries, node)
        prove every at, entry in survey.entries {
          if entry.node == node { survey.routes.is_next(set, at) and survey.needs(at, node) }
        }
      }
    }
  }
}
