// A finished plan, with numbers in place of names.

import bitset { BitSet }
import ./entries { Entry }
import ./grouping { Group }

pub data Layout {
  chunks: List<List<Size>>,         // The nodes of each chunk.
  load_lists: Map<Size, LoadList>,  // By the entry's node.
  unreached: List<Size>,
}

pub data LoadList {
  chunks: List<Size>,
  counts_on: BitSet,  // The chunks that the entry expects to find loaded already.
  extra: Int,
}

// Makes a chunk of each group. Their nodes are in order, and so are the chunks, by their first.
pub fn lay_out(take groups: List<Group>, entries: [Entry], take unreached: List<Size>) -> Layout {
  for edit group in groups { group.nodes.sort() }
  groups.sort_by(group => group.nodes[0])

  var lists = List.filled(entries.size, LoadList { chunks: [], counts_on: BitSet.new(), extra: 0 })
  for chunk, group in groups {
    for entry in group.lacking.complement(entries.size).iter() { lists[entry].counts_on.add(chunk) }

    for load in group.loads {
      edit list = lists[load.entry]
      list.chunks.push(chunk)
      list.counts_on.remove(chunk)
      list.extra += load.extra
    }
  }

  var load_lists = Map<Size, LoadList>()
  for position, list in take lists { load_lists[entries[position].node] = list }

  Layout { chunks: groups.map(group => group.nodes), load_lists, unreached }
}
