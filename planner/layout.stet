// A finished plan, with numbers in place of names.

part proofs/layout

import ./grouping { Group, Load, are_groups, are_in_order, extra_in, have_own_loaders }
import ./merging { are_merged, are_settled, is_blocked, total_extra }
import ./network { Weight }
import ./rules { occurrences }
import ./survey { Survey }

pub data Layout {
  chunks: List<List<Size>>,         // The nodes of each chunk.
  load_lists: Map<Size, LoadList>,  // By the entry's node.
  unreached: List<Size>,
}

pub data LoadList { chunks: List<Size>, extra: Weight }

// Puts each group's nodes in order, and then the groups, by their first.
internal fn put_in_order(edit groups: List<Group>, survey: Survey) {
  proved require are_groups(groups, survey)
  claim are_groups(groups, survey)
  claim every min_size: Int, allowances: List<Weight> {
    if are_merged(old groups, min_size, allowances) { are_merged(groups, min_size, allowances) }
  }

  spec given = groups
  for edit group in groups { group.nodes.sort() }

  proof order_of_nodes_is_free(groups, given, survey)
  spec unsorted = groups
  groups.sort_by(group => group.nodes[0])
  proof order_of_groups_is_free(groups, unsorted, survey)
}

// Whether this is what the entry at a position loads of these groups.
pub spec fn LoadList.is_for(self, entry: Int, groups: [Group]) -> Bool {
  rules.is_ascending(@chunks)
    and (every chunk in @chunks { chunk < groups.size and groups[chunk].is_loaded_by(entry) })
    and (every chunk, group in groups {
      if group.is_loaded_by(entry) {
        any listed in @chunks { listed == chunk }
      }
    })
    and @extra == total_extra(groups, entry)
}

pub spec fn Layout.is_made_of(self, groups: [Group], survey: Survey) -> Bool {
  identical(@chunks, groups.map(group => group.nodes))
    and (every node, _ in @load_lists {
      any entry in survey.entries { entry.node == node }
    })
    and every at, entry in survey.entries {
      @load_lists.get(entry.node) is some(list) and list.is_for(at, groups)
    }
}

// Makes a chunk of each group.
internal fn lay_out(groups: [Group], survey: Survey) -> Layout {
  proved require are_groups(groups, survey)
  claim result.is_made_of(groups, survey) and result.unreached == survey.unreached

  lists = list_loads(groups, survey)
  var load_lists = Map<Size, LoadList>()
  for position, list in lists { load_lists[survey.entries[position].node] = list }

  Layout { chunks: groups.map(group => group.nodes), load_lists, unreached: survey.unreached }
}

fn list_loads(groups: [Group], survey: Survey) -> List<LoadList> {
  proved require are_groups(groups, survey)
  claim result.size == survey.entries.size
  claim every entry, list in result { list.is_for(entry, groups) }

  var lists = List.filled(survey.entries.size, LoadList { chunks: [], extra: 0 })
  for chunk, group in groups {
    invariant every entry, list in lists { list.is_for(entry, groups[..chunk]) }

    prove every entry: Int {
      total_extra(groups[..chunk], entry) + extra_in(group.loads, entry) <= Int.max_value()
    } by {
      extra_is_within_size(groups[..chunk + 1], survey, entry)
      prove groups[..chunk + 1].sum(done => done.size) <= groups.sum(done => done.size)
    }

    add_chunk(edit lists, chunk, group.loads)
  }

  lists
}

fn add_chunk(edit lists: [LoadList], chunk: Size, loads: [Load]) {
  proved require are_in_order(loads),
    every load in loads { load.entry < lists.size and load.extra >= 0 }
  proved require every entry, list in lists {
    list.extra + extra_in(loads, entry) <= Int.max_value()
  }

  claim every entry, list in lists { is_extended(list, (old lists)[entry], entry, chunk, loads) }

  for at, load in loads {
    invariant every entry, list in lists {
      is_extended(list, (old lists)[entry], entry, chunk, loads[..at])
    }

    edit list = lists[load.entry]
    list.chunks.push(chunk)
    list.extra += load.extra
  }
}
