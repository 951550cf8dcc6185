// Lemmas that carry each rule over from the numbered layout to the Plan.

import ../../chunkplan { Node, Options, Plan }
import ../../rules
import ../layout { Layout }
import ../naming { is_named }
import ../network { Network, Weight }
import ../numbering { is_equivalent, stands_for }
import ../rules as numbered
import ./source { Source, number_of, route_is_numbered }

// All that one call of `plan` is given, and works out.
pub spec data Run {
  nodes: List<Node>,
  entry_points: List<Text>,
  options: Options,
  names: List<Text>,
  graph: Network,
  allowances: List<Weight>,
  layout: Layout,
  plan: Plan,
}

spec fn Run.source(self) -> Source {
  Source { nodes: @nodes, entry_points: @entry_points, names: @names, graph: @graph }
}

spec fn Run.is_faithful(self) -> Bool {
  is_equivalent(@graph, @nodes, @entry_points, @names)
    and numbered.is_well_formed(@graph, @layout)
    and is_named(@plan, @layout, @graph, @allowances, @names)
}

pub proof fn rules_carry_over(run: Run) {
  require run.is_faithful(), run.allowances.size == run.names.size
  require every node, name in run.names {
    run.allowances[node] == (run.options.allowances.get(name) else run.options.allowance)
  }

  require numbered.is_partition(run.graph, run.layout),
    numbered.is_unreached_exact(run.graph, run.layout)
  require numbered.is_every_route_served(run.graph, run.layout)
  require numbered.is_within_allowances(run.graph, run.allowances, run.layout)
  require numbered.loads_nothing_in_vain(run.graph, run.layout), numbered.has_no_twins(run.layout)
  require numbered.is_fully_merged(
    run.graph, run.options.min_chunk_size, run.allowances, run.layout,
  )
  require numbered.loads_nothing_eager_early(run.graph, run.layout)
  claim rules.places_each_node(run.nodes, run.entry_points, run.plan)
  claim rules.lists_each_entry(run.nodes, run.entry_points, run.plan)
  claim rules.tells_sizes(run.nodes, run.plan)
  claim rules.keeps_allowances(run.nodes, run.options, run.plan)
  claim rules.serves_every_route(run.nodes, run.entry_points, run.plan)
  claim rules.loads_nothing_in_vain(run.nodes, run.entry_points, run.plan)
  claim rules.has_no_twins(run.plan)
  claim rules.is_fully_merged(run.nodes, run.entry_points, run.options, run.plan)
  claim rules.tells_eager_chunks(run.nodes, run.plan)
  claim rules.loads_nothing_eager_early(run.nodes, run.plan)

  nodes_are_placed(run)
  entries_are_listed(run)
  sizes_are_told(run)
  allowances_are_kept(run)
  routes_are_served(run)
  nothing_is_loaded_in_vain(run)
  chunks_have_own_loaders(run)
  merging_is_finished(run)
  eager_chunks_are_told(run)
  eager_nodes_are_needed(run)
}

proof fn counts_agree(numbers: [Size], listed: [Text], names: [Text], node: Int) {
  require stands_for(numbers, listed, names),
    names.all_distinct(name => name),
    0 <= node < names.size
  claim rules.times_in(listed, names[node]) == numbered.occurrences(numbers, node)
}

proof fn nodes_are_placed(run: Run) {
  require run.is_faithful()
  require numbered.is_partition(run.graph, run.layout),
    numbered.is_unreached_exact(run.graph, run.layout)
  claim rules.places_each_node(run.nodes, run.entry_points, run.plan)

  numbering.members_agree(run.layout.unreached, run.plan.unreached, run.names)
  prove every node, name in run.names {
    rules.times_in_chunks(run.plan, name) + rules.times_in(run.plan.unreached, name) == 1
  } by {
    counts_agree(run.layout.unreached, run.plan.unreached, run.names, node)
  }
}

proof fn entries_are_listed(run: Run) {
  require run.is_faithful()
  claim rules.lists_each_entry(run.nodes, run.entry_points, run.plan)

  rows = run.layout.load_lists.entry_list()
  prove every at, entry in run.plan.entries {
    rows[at].key < run.names.size
      and entry.name == run.names[rows[at].key]
      and run.layout.load_lists.has(rows[at].key)
  }

  prove every node, name in run.names {
    (any entry in run.plan.entries { entry.name == name }) == run.layout.load_lists.has(node)
  }
}

proof fn sizes_are_told(run: Run) {
  require run.is_faithful()
  claim rules.tells_sizes(run.nodes, run.plan)

  prove every chunk, nodes in run.layout.chunks {
    rules.weight(run.nodes, rules.members(run.plan, chunk)) == run.graph.weight(nodes)
  }
}

proof fn unneeded_weights_agree(run: Run, entry: Size, chunk: Int) {
  require run.is_faithful(), 0 <= chunk < run.layout.chunks.size, entry < run.names.size
  claim rules.unneeded_weight(run.nodes, run.names[entry], rules.members(run.plan, chunk))
    == numbered.unneeded_weight(run.graph, entry, run.layout.chunks[chunk])

  prove every at, node in run.layout.chunks[chunk] {
    rules.size_of(run.nodes, run.plan.chunks[chunk].nodes[at]) == run.graph.size_of(node)
      and rules.needs(run.nodes, run.names[entry], run.plan.chunks[chunk].nodes[at])
        == numbered.needs(run.graph, entry, node)
  }
}

proof fn allowances_are_kept(run: Run) {
  require run.is_faithful(), numbered.is_within_allowances(run.graph, run.allowances, run.layout)
  require run.allowances.size == run.names.size
  require every node, name in run.names {
    run.allowances[node] == (run.options.allowances.get(name) else run.options.allowance)
  }

  claim rules.keeps_allowances(run.nodes, run.options, run.plan)

  prove every at, entry in run.plan.entries {
    entry.allowance == (run.options.allowances.get(entry.name) else run.options.allowance)
      and entry.extra <= entry.allowance
      and entry.extra == entry.loads.sum(
        chunk => rules.unneeded_weight(run.nodes, entry.name, rules.members(run.plan, chunk))
      )
  } by {
    row = run.layout.load_lists.entry_list()[at]
    prove every chunk in entry.loads {
      chunk < run.layout.chunks.size
        and rules.unneeded_weight(run.nodes, entry.name, rules.members(run.plan, chunk))
          == numbered.unneeded_weight(run.graph, row.key, run.layout.chunks[chunk])
    } by {
      unneeded_weights_agree(run, row.key, chunk)
    }
  }
}

proof fn loads_agree(run: Run) {
  require run.is_faithful()
  claim every entry, name in run.names {
    every chunk: Int {
      rules.loads(run.plan, name, chunk) == numbered.loads_chunk(run.layout, entry, chunk)
    }
  }
}

proof fn route_is_served(run: Run, route: List<Text>, at: Int, name: Text) {
  require run.is_faithful(), numbered.is_every_route_served(run.graph, run.layout)
  require rules.is_route(run.nodes, run.entry_points, route), 0 <= at < route.size <= 1 << 48
  require rules.needs(run.nodes, route[at], name)
  claim rules.has_loaded(run.plan, route[..at + 1], name)

  numbers = route.map(entry => number_of(run.names, entry))
  route_is_numbered(run.source(), rules.Route { entries: route }, numbers)
  prove numbered.is_served(run.graph, run.layout, numbers, at)

  prove run.names.has(name) by { prove run.names[numbers[at]] == route[at] }
  node = number_of(run.names, name)
  prove node < run.names.size
    and run.names[node] == name
    and numbered.needs(run.graph, numbers[at], node)
  loads_agree(run)
  prove every chunk: Int {
    every loader in 0..=at {
      if numbered.is_in_chunk(run.layout.chunks, chunk, node)
          and numbered.loads_chunk(run.layout, numbers[loader], chunk) {
        rules.has_loaded(run.plan, route[..at + 1], name)
      }
    }
  } by {
    prove run.plan.chunks[chunk].nodes.has(name)
    prove rules.loads(run.plan, route[..at + 1][loader], chunk)
  }
}

proof fn routes_are_served(run: Run) {
  require run.is_faithful(), numbered.is_every_route_served(run.graph, run.layout)
  claim rules.serves_every_route(run.nodes, run.entry_points, run.plan)

  prove every route: List<Text> {
    every at, entry in route {
      every name: Text {
        if rules.is_route(run.nodes, run.entry_points, route)
            and rules.needs(run.nodes, entry, name) {
          rules.has_loaded(run.plan, route[..at + 1], name)
        }
      }
    }
  } by {
    route_is_served(run, route, at, name)
  }
}

proof fn route_shows_lack(run: Run, route: rules.Route, entry: Text, chunk: Int) {
  require rules.is_route(run.nodes, run.entry_points, route.entries), route.entries.last() == entry
  require every at in 0..route.entries.size - 1 {
    not rules.loads(run.plan, route.entries[at], chunk)
  }

  claim rules.may_lack(run.nodes, run.entry_points, run.plan, entry, chunk)
}

proof fn lack_agrees(run: Run, entry: Size, chunk: Int) {
  require run.is_faithful(),
    entry < run.names.size,
    numbered.may_lack(run.graph, run.layout, entry, chunk)
  claim rules.may_lack(run.nodes, run.entry_points, run.plan, run.names[entry], chunk)

  loads_agree(run)
  prove every route: numbered.Route {
    if numbered.arrives_without(run.graph, run.layout, route.entries, entry, chunk) {
      rules.may_lack(run.nodes, run.entry_points, run.plan, run.names[entry], chunk)
    }
  } by {
    prove every node in route.entries { node < run.names.size }
    named = route.entries.map(node => run.names.get(node) else "")
    route_shows_lack(run, rules.Route { entries: named }, run.names[entry], chunk)
  }
}

proof fn nothing_is_loaded_in_vain(run: Run) {
  require run.is_faithful(), numbered.loads_nothing_in_vain(run.graph, run.layout)
  claim rules.loads_nothing_in_vain(run.nodes, run.entry_points, run.plan)

  prove every at, entry in run.plan.entries {
    every chunk in entry.loads {
      rules.may_lack(run.nodes, run.entry_points, run.plan, entry.name, chunk)
        and any name in rules.members(run.plan, chunk) { rules.needs(run.nodes, entry.name, name) }
    }
  } by {
    row = run.layout.load_lists.entry_list()[at]
    lack_agrees(run, row.key, chunk)
    prove every i, node in run.layout.chunks[chunk] {
      rules.needs(run.nodes, entry.name, rules.members(run.plan, chunk)[i])
        == numbered.needs(run.graph, row.key, node)
    }
  }
}

proof fn chunks_have_own_loaders(run: Run) {
  require run.is_faithful(), numbered.has_no_twins(run.layout)
  claim rules.has_no_twins(run.plan)

  loads_agree(run)
}

proof fn merging_is_finished(run: Run) {
  require run.is_faithful()
  require numbered.is_fully_merged(
    run.graph, run.options.min_chunk_size, run.allowances, run.layout,
  )
  claim rules.is_fully_merged(run.nodes, run.entry_points, run.options, run.plan)

  loads_agree(run)
  prove every host in 0..run.plan.chunks.size {
    every guest in 0..run.plan.chunks.size {
      if numbered.is_blocked(run.graph, run.allowances, run.layout, host, guest) {
        rules.is_blocked(run.nodes, run.entry_points, run.plan, host, guest)
      }
    }
  } by {
    prove every at, row in run.layout.load_lists.entry_list() {
      if numbered.may_lack(run.graph, run.layout, row.key, guest) {
        rules.may_lack(run.nodes, run.entry_points, run.plan, run.plan.entries[at].name, guest)
      }
    } by {
      lack_agrees(run, row.key, guest)
    }
  }

  prove every host in 0..run.plan.chunks.size {
    every guest in 0..run.plan.chunks.size {
      if rules.is_had_with(run.nodes, run.entry_points, run.plan, host, guest) {
        numbered.is_had_with(run.graph, run.layout, host, guest)
      }
    }
  } by {
    prove every at, row in run.layout.load_lists.entry_list() {
      if numbered.may_lack(run.graph, run.layout, row.key, guest) {
        rules.may_lack(run.nodes, run.entry_points, run.plan, run.plan.entries[at].name, guest)
      }
    }
  }
}

proof fn eager_chunks_are_told(run: Run) {
  require run.is_faithful()
  claim rules.tells_eager_chunks(run.nodes, run.plan)
}

proof fn eager_nodes_are_needed(run: Run) {
  require run.is_faithful(), numbered.loads_nothing_eager_early(run.graph, run.layout)
  claim rules.loads_nothing_eager_early(run.nodes, run.plan)

  prove every chunk, listed in run.plan.chunks {
    every at, name in listed.nodes {
      every entry: Text {
        if rules.is_eager(run.nodes, name) and rules.loads(run.plan, entry, chunk) {
          rules.needs(run.nodes, entry, name)
        }
      }
    }
  } by {
    number = number_of(run.names, entry)
    node = run.layout.chunks[chunk][at]
    prove number < run.names.size and run.names[number] == entry
    prove numbered.needs(run.graph, number, node)
  }
}
