// A finished plan, with numbers in place of names.

import ./grouping { Group }

pub data Layout {
  chunks: List<List<Size>>,    // The nodes of each chunk.
  load_lists: List<LoadList>,  // One for each entry.
  unreached: List<Size>,
}

pub data LoadList { chunks: List<Size>, extra: Int }

// Makes a chunk of each group. Their nodes are in order, and so are the chunks, by their first.
pub fn lay_out(take groups: List<Group>, entry_count: Size, take unreached: List<Size>) -> Layout {
  for edit group in groups { group.nodes.sort() }
  groups.sort_by(group => group.nodes[0])

  var load_lists = List.filled(entry_count, LoadList { chunks: [], extra: 0 })
  for chunk, group in groups {
    for load in group.loads {
      load_lists[load.entry].chunks.push(chunk)
      load_lists[load.entry].extra += load.extra
    }
  }

  Layout { chunks: groups.map(group => group.nodes), load_lists, unreached }
}
