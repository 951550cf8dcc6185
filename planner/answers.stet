// Makes a plan from the caller's own input, with or without the outlook for its ahead lists.
//
// A program that uses the package has to prove each `proved require` of a `pub` function again,
// along with all that it rests on, or it can't be released. So the functions that chunkplan.stet
// calls have none, and those that do have one are `internal`.

import ../chunkplan { Node, Options, Plan, Problem }
import ../rules
import ./ahead { Outlook }
import ./naming { name_layout }
import ./numbering { check_allowances, number_graph }
import ./planner { plan_layout }
import ./proofs/transfer { Run, rules_carry_over }

pub fn make_plan(nodes: [Node], entry_points: [Text], options: Options) -> Plan fails Problem {
  claim succeeds == rules.is_valid_input(nodes, entry_points, options)
  claim if succeeds {
    rules.places_each_node(nodes, entry_points, result)
      and rules.lists_each_entry(nodes, entry_points, result)
      and rules.tells_sizes(nodes, result)
      and rules.keeps_allowances(nodes, options, result)
      and rules.serves_every_route(nodes, entry_points, result)
      and rules.loads_nothing_in_vain(nodes, entry_points, result)
      and rules.has_no_twins(result)
      and rules.is_fully_merged(nodes, entry_points, options, result)
      and rules.tells_eager_chunks(nodes, result)
      and rules.loads_nothing_eager_early(nodes, result)
  }

  (graph, names) = number_graph(nodes, entry_points)
  check_allowances(nodes, entry_points, options)

  allowances = names.map(name => options.allowances.get(name) else options.allowance)
  layout = plan_layout(graph, options.min_chunk_size, allowances)
  named = name_layout(layout, graph, allowances, names)
  proof rules_carry_over(Run {
    nodes,
    entry_points,
    options,
    names,
    graph,
    allowances,
    layout,
    plan: named,
  })

  named
}

pub fn plan_ahead(nodes: [Node], entry_points: [Text], options: Options) -> (Plan, Outlook)
    fails Problem {
  claim succeeds == rules.is_valid_input(nodes, entry_points, options)
  claim if succeeds { result.0 == make_plan(nodes, entry_points, options) }
  claim if succeeds { result.1.is_of(nodes, entry_points, result.0) }

  plan = make_plan(nodes, entry_points, options)
  outlook = Outlook(nodes, entry_points, plan)
  (plan, outlook)
}
