// Lemmas that carry each rule over from the numbered layout to the Plan.

import ../../chunkplan { Node, Options, Plan }
import ../../rules
import ../layout { Layout }
import ../naming { is_named }
import ../network { Network, Weight }
import ../numbering { is_equivalent, stands_for }
import ../rules as numbered

// All that one call of `plan` is given, and works out.
pub spec data Run {
  nodes: List<Node>,
  entry_points: List<Text>,
  options: Options,
  names: List<Text>,
  graph: Network,
  allowances: List<Weight>,
  layout: Layout,
  plan: Plan,
}

spec fn Run.is_faithful(self) -> Bool {
  is_equivalent(@graph, @nodes, @entry_points, @names)
    and numbered.is_well_formed(@graph, @layout)
    and is_named(@plan, @layout, @graph, @allowances, @names)
}

pub proof fn rules_carry_over(run: Run) {
  require run.is_faithful(), run.allowances.size == run.names.size
  require every node, name in run.names {
    run.allowances[node] == (run.options.allowances.get(name) else run.options.allowance)
  }

  require numbered.is_partition(run.graph, run.layout),
    numbered.is_unreached_exact(run.graph, run.layout)
  require numbered.is_every_route_served(run.graph, run.layout)
  require numbered.is_within_allowances(run.graph, run.allowances, run.layout)
  require numbered.loads_nothing_in_vain(run.graph, run.layout), numbered.has_no_twins(run.layout)
  require numbered.is_fully_merged(
    run.graph, run.options.min_chunk_size, run.allowances, run.layout,
  )
  claim rules.places_each_node(run.nodes, run.entry_points, run.plan)
  claim rules.lists_each_entry(run.nodes, run.entry_points, run.plan)
  claim rules.tells_sizes(run.nodes, run.plan)
  claim rules.keeps_allowances(run.nodes, run.options, run.plan)

  nodes_are_placed(run)
  entries_are_listed(run)
  sizes_are_told(run)
  allowances_are_kept(run)
}

proof fn counts_agree(numbers: [Size], listed: [Text], names: [Text], node: Int) {
  require stands_for(numbers, listed, names),
    names.all_distinct(name => name),
    0 <= node < names.size
  claim rules.times_in(listed, names[node]) == numbered.occurrences(numbers, node)
}

proof fn nodes_are_placed(run: Run) {
  require run.is_faithful()
  require numbered.is_partition(run.graph, run.layout),
    numbered.is_unreached_exact(run.graph, run.layout)
  claim rules.places_each_node(run.nodes, run.entry_points, run.plan)

  numbering.members_agree(run.layout.unreached, run.plan.unreached, run.names)
  prove every node, name in run.names {
    rules.times_in_chunks(run.plan, name) + rules.times_in(run.plan.unreached, name) == 1
  } by {
    counts_agree(run.layout.unreached, run.plan.unreached, run.names, node)
    prove every at, chunk in run.plan.chunks {
      rules.times_in(chunk.nodes, name) == numbered.occurrences(run.layout.chunks[at], node)
    } by {
      counts_agree(run.layout.chunks[at], chunk.nodes, run.names, node)
    }

    prove rules.times_in_chunks(run.plan, name)
      == run.layout.chunks.sum(chunk => numbered.occurrences(chunk, node))
  }

  prove every at, chunk in run.plan.chunks {
    chunk.nodes.size > 0 and rules.are_nodes(run.nodes, chunk.nodes)
  } by {
    numbering.members_agree(run.layout.chunks[at], chunk.nodes, run.names)
  }
}

proof fn entries_are_listed(run: Run) {
  require run.is_faithful()
  claim rules.lists_each_entry(run.nodes, run.entry_points, run.plan)

  rows = run.layout.load_lists.entry_list()
  prove every at, entry in run.plan.entries {
    rows[at].key < run.names.size
      and entry.name == run.names[rows[at].key]
      and run.layout.load_lists.has(rows[at].key)
  }

  prove every node, name in run.names {
    (any entry in run.plan.entries { entry.name == name }) == run.layout.load_lists.has(node)
  }
}

proof fn weights_agree(run: Run, chunk: Int) {
  require run.is_faithful(), 0 <= chunk < run.layout.chunks.size
  claim rules.weight(run.nodes, rules.members(run.plan, chunk))
    == run.graph.weight(run.layout.chunks[chunk])

  prove every at, name in run.plan.chunks[chunk].nodes {
    rules.size_of(run.nodes, name) == run.graph.size_of(run.layout.chunks[chunk][at])
  }
}

proof fn sizes_are_told(run: Run) {
  require run.is_faithful()
  claim rules.tells_sizes(run.nodes, run.plan)

  prove every chunk, nodes in run.layout.chunks {
    rules.weight(run.nodes, rules.members(run.plan, chunk)) == run.graph.weight(nodes)
  } by {
    weights_agree(run, chunk)
  }

  prove every at, entry in run.plan.entries {
    entry.size == entry.loads.sum(chunk => rules.weight(run.nodes, rules.members(run.plan, chunk)))
  } by {
    prove entry.loads == run.layout.load_lists.entry_list()[at].value.chunks
  }
}

proof fn unneeded_weights_agree(run: Run, entry: Size, chunk: Int) {
  require run.is_faithful(), 0 <= chunk < run.layout.chunks.size, entry < run.names.size
  claim rules.unneeded_weight(run.nodes, run.names[entry], rules.members(run.plan, chunk))
    == numbered.unneeded_weight(run.graph, entry, run.layout.chunks[chunk])

  prove every at, node in run.layout.chunks[chunk] {
    rules.size_of(run.nodes, run.plan.chunks[chunk].nodes[at]) == run.graph.size_of(node)
      and rules.needs(run.nodes, run.names[entry], run.plan.chunks[chunk].nodes[at])
        == numbered.needs(run.graph, entry, node)
  }
}

proof fn allowances_are_kept(run: Run) {
  require run.is_faithful(), numbered.is_within_allowances(run.graph, run.allowances, run.layout)
  require run.allowances.size == run.names.size
  require every node, name in run.names {
    run.allowances[node] == (run.options.allowances.get(name) else run.options.allowance)
  }

  claim rules.keeps_allowances(run.nodes, run.options, run.plan)

  prove every at, entry in run.plan.entries {
    entry.allowance == (run.options.allowances.get(entry.name) else run.options.allowance)
      and entry.extra <= entry.allowance
      and entry.extra == entry.loads.sum(
        chunk => rules.unneeded_weight(run.nodes, entry.name, rules.members(run.plan, chunk))
      )
  } by {
    row = run.layout.load_lists.entry_list()[at]
    prove every chunk in entry.loads {
      chunk < run.layout.chunks.size
        and rules.unneeded_weight(run.nodes, entry.name, rules.members(run.plan, chunk))
          == numbered.unneeded_weight(run.graph, row.key, run.layout.chunks[chunk])
    } by {
      unneeded_weights_agree(run, row.key, chunk)
    }
  }
}
