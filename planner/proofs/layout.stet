// Lemmas that show that sorting the groups and listing their loads changes nothing that matters.

part of layout

spec fn is_extended(
  list: LoadList,
  before: LoadList,
  entry: Int,
  chunk: Size,
  loads: [Load],
) -> Bool {
  list.extra == before.extra + extra_in(loads, entry)
    and list.chunks
      == if any load in loads { load.entry == entry } {
        before.chunks + [chunk]
      } else {
        before.chunks
      }
}

spec fn is_reordering(group: Group, before: Group) -> Bool {
  is_permutation(group.nodes, before.nodes)
    and group.size == before.size
    and group.is_eager == before.is_eager
    and identical(group.loads, before.loads)
    and identical(group.lacking, before.lacking)
}

proof fn reordering_is_sound(group: Group, before: Group, survey: Survey) {
  require is_reordering(group, before), before.is_sound(survey)
  claim group.is_sound(survey)
  claim every node: Int {
    occurrences(group.nodes, node) == occurrences(before.nodes, node)
  }

  permutation_has_same_items(group.nodes, before.nodes)
}

proof fn order_of_nodes_is_free(groups: [Group], before: [Group], survey: Survey) {
  require are_groups(before, survey), groups.size == before.size
  require every at, group in groups { is_reordering(group, before[at]) }
  claim are_groups(groups, survey)
  claim every min_size: Int, allowances: List<Weight> {
    if are_merged(before, min_size, allowances) { are_merged(groups, min_size, allowances) }
  }

  prove every at, group in groups {
    group.is_sound(survey) and every node: Int {
      occurrences(group.nodes, node) == occurrences(before[at].nodes, node)
    }
  } by {
    reordering_is_sound(group, before[at], survey)
  }

  prove every entry: Int { total_extra(groups, entry) == total_extra(before, entry) }
  prove every node: Int {
    groups.sum(group => occurrences(group.nodes, node))
      == before.sum(group => occurrences(group.nodes, node))
  }
}

proof fn order_of_groups_is_free(groups: [Group], before: [Group], survey: Survey) {
  require are_groups(before, survey), is_permutation(groups, before)
  claim are_groups(groups, survey)
  claim every min_size: Int, allowances: List<Weight> {
    if are_merged(before, min_size, allowances) { are_merged(groups, min_size, allowances) }
  }

  permutation_has_same_items(groups, before)
  prove every entry: Int { total_extra(groups, entry) == total_extra(before, entry) }

  prove every min_size: Int, allowances: List<Weight> {
    if are_merged(before, min_size, allowances) { are_settled(groups, min_size, allowances) }
  }
}

proof fn extra_is_within_size(groups: [Group], survey: Survey, entry: Int) {
  require every group in groups { group.is_sound(survey) }
  claim total_extra(groups, entry) <= groups.sum(group => group.size)

  prove every group in groups { extra_in(group.loads, entry) <= group.size } by {
    grouping.extra_is_unneeded_weight(group, survey, entry)
  }
}
