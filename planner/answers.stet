// Works out plans, run lists and ahead lists from the caller's own input. It's how chunkplan.stet
// reaches this folder.
//
// A program that uses the package has to prove each `proved require` of a `pub` function again,
// along with all that it rests on, or it can't be released. So the functions here have none, and
// those that do have one are `internal`.

import ../chunkplan { Node, Options, Plan, Problem }
import ../rules
import ./ahead { Outlook }
import ./layout { Layout }
import ./naming { name_each, name_layout }
import ./network { Network }
import ./numbering { are_numbers, check_allowances, number_graph, number_names }
import ./planner { plan_layout, unmerged_layout }
import ./proofs/source { Source, run_list_carries_over }
import ./proofs/transfer { Run, rules_carry_over }
import ./rules as numbered
import ./running { run_list }

pub fn make_plan(nodes: [Node], entry_points: [Text], options: Options) -> Plan fails Problem {
  claim succeeds == rules.is_valid_input(nodes, entry_points, options)
  claim if succeeds {
    rules.places_each_node(nodes, entry_points, result)
      and rules.lists_each_entry(nodes, entry_points, result)
      and rules.tells_sizes(nodes, result)
      and rules.keeps_allowances(nodes, options, result)
      and rules.serves_every_route(nodes, entry_points, result)
      and rules.loads_nothing_in_vain(nodes, entry_points, result)
      and rules.has_no_twins(result)
      and rules.is_fully_merged(nodes, entry_points, options, result)
      and rules.tells_eager_chunks(nodes, result)
      and rules.loads_nothing_eager_early(nodes, result)
  }

  (graph, names) = number_graph(nodes, entry_points)
  check_allowances(nodes, entry_points, options)

  allowances = names.map(name => options.allowances.get(name) else options.allowance)
  layout = plan_layout(graph, options.min_chunk_size, allowances)
  named = name_layout(layout, graph, allowances, names)
  proof rules_carry_over(Run {
    nodes,
    entry_points,
    options,
    names,
    graph,
    allowances,
    layout,
    plan: named,
  })

  named
}

pub fn plan_ahead(nodes: [Node], entry_points: [Text], options: Options) -> (Plan, Outlook)
    fails Problem {
  claim succeeds == rules.is_valid_input(nodes, entry_points, options)
  claim if succeeds { result.0 == chunkplan.plan(nodes, entry_points, options) }
  claim if succeeds { result.1.is_of(nodes, entry_points, result.0) }

  plan = chunkplan.plan(nodes, entry_points, options)
  outlook = Outlook(nodes, entry_points, plan)
  (plan, outlook)
}

// All that it takes to make any entry's run list.
pub type Runner {
  nodes: ProofOnly<List<Node>>,
  entry_points: ProofOnly<List<Text>>,
  graph: Network,
  names: List<Text>,
  numbers: Map<Text, Size>,
  unmerged: Layout,
}
  claim @source().is_faithful() and are_numbers(@numbers, @names)
  claim numbered.is_well_formed(@graph, @unmerged)
  claim numbered.loads_just_what_is_due(@graph, @unmerged)

spec fn Runner.source(self) -> Source {
  Source { nodes: @nodes, entry_points: @entry_points, names: @names, graph: @graph }
}

pub spec fn Runner.is_of(self, nodes: [Node], entry_points: [Text]) -> Bool {
  identical(@nodes, nodes) and @entry_points == entry_points
}

pub fn Runner.new(nodes: [Node], entry_points: [Text]) -> Runner fails Problem {
  claim succeeds == (rules.has_unique_names(nodes) and rules.is_valid_graph(nodes, entry_points))
  claim if succeeds { result.is_of(nodes, entry_points) }

  (graph, names) = number_graph(nodes, entry_points)
  Runner {
    nodes: proof_only(nodes),
    entry_points: proof_only(entry_points),
    unmerged: unmerged_layout(graph),
    numbers: number_names(names),
    graph,
    names,
  }
}

// Returns none for a name that's no entry.
pub fn Runner.run_list(self, entry: Str) -> List<Text>? {
  claim (result is not none) == rules.is_entry(@nodes, @entry_points, entry)
  claim if result is some(list) { rules.is_run_list(@nodes, @entry_points, entry, list) }

  number = try @numbers.get(entry)
  listed = try run_list(@graph, @unmerged, number)
  named = name_each(listed, @names)
  proof run_list_carries_over(@source(), number, listed, named)
  named
}
