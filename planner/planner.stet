// The planner's stages, in order.

part proofs/planner, proofs/thrift, proofs/unmerged

import ./entries { is_listed, is_needed }
import ./grouping { Group, are_groups, extra_in, group_nodes }
import ./layout { Layout, lay_out, put_in_order }
import ./merging { are_merged, merge_undersized, total_extra }
import ./network { Network, Steps, Weight }
import ./routes
import ./rules { Route, occurrences }
import ./survey { Survey }

// `allowances` has an item for each node, and those of the entries are used.
internal fn plan_layout(graph: Network, min_chunk_size: Weight, allowances: [Weight]) -> Layout {
  proved require allowances.size == graph.sizes.size
  claim rules.is_well_formed(graph, result)
  claim rules.is_partition(graph, result)
  claim rules.is_unreached_exact(graph, result)
  claim rules.is_every_route_served(graph, result)
  claim rules.is_within_allowances(graph, allowances, result)
  claim rules.loads_nothing_in_vain(graph, result)
  claim rules.has_no_twins(result)
  claim rules.is_fully_merged(graph, min_chunk_size, allowances, result)
  claim rules.loads_nothing_eager_early(graph, result)

  survey = Survey(graph)
  room = survey.entries.map(entry => allowances[entry.node])
  var groups = merge_undersized(group_nodes(survey), survey, min_chunk_size, room)
  put_in_order(edit groups, survey)
  prove are_merged(groups, min_chunk_size, room)
  layout = lay_out(groups, survey)

  proof layout_is_well_formed(layout, groups, survey)
  proof each_node_has_one_place(layout, groups, survey)
  proof every_route_is_served(layout, groups, survey)
  proof allowances_are_kept(layout, groups, survey, allowances)
  proof nothing_is_loaded_in_vain(layout, groups, survey)
  proof chunks_have_own_loaders(layout, groups, survey)
  proof merging_is_finished(layout, groups, survey, min_chunk_size, allowances, room)
  proof eager_nodes_are_needed(layout, groups, survey)
  layout
}

// The same stages without merging, for run lists. Its chunks are in no particular order.
pub fn unmerged_layout(graph: Network) -> Layout {
  claim rules.is_well_formed(graph, result) and rules.loads_just_what_is_due(graph, result)

  survey = Survey(graph)
  groups = group_nodes(survey)
  layout = lay_out(groups, survey)

  proof layout_is_well_formed(layout, groups, survey)
  proof loads_are_what_is_due(layout, groups, survey)
  layout
}
