// The planner's stages, in order.

import ./audit { keeps_rules }
import ./grouping { group_nodes }
import ./layout { Layout, lay_out }
import ./merging { merge_undersized }
import ./network { Network, Weight }
import ./rules
import ./survey { Survey }

// `allowances` has an item for each node, and those of the entries are used.
pub fn plan_layout(graph: Network, min_chunk_size: Weight, allowances: [Weight]) -> Layout {
  claim rules.is_partition(graph, result)
  claim rules.is_unreached_exact(graph, result)
  claim rules.is_every_route_served(graph, result)
  claim rules.is_within_allowances(graph, allowances, result)

  layout = propose_layout(graph, min_chunk_size, allowances)
  if not keeps_rules(graph, allowances, layout) { panic("the planner broke one of its own rules") }
  layout
}

fn propose_layout(graph: Network, min_chunk_size: Weight, allowances: [Weight]) -> Layout {
  needed = graph.needed()
  survey = Survey(graph, needed)
  groups = group_nodes(survey)
  room = survey.entries.map(entry => allowances[entry.node])
  merged = merge_undersized(groups, survey, min_chunk_size, room)
  lay_out(merged, survey.entries, needed.complement(graph.sizes.size).list())
}
