// Turns a layout into a Plan, with names in place of its numbers.

import ../chunkplan { Chunk, EntryPlan, Plan }
import ./layout { Layout }
import ./network { Network, Weight }
import ./numbering { stands_for }
import ./rules

// Whether a plan says just what the layout does.
pub spec fn is_named(
  plan: Plan,
  layout: Layout,
  graph: Network,
  allowances: [Weight],
  names: [Text],
) -> Bool {
  are_named_chunks(plan.chunks, layout, graph, names)
    and stands_for(layout.unreached, plan.unreached, names)
    and plan.entries.size == layout.load_lists.size
    and every at, row in layout.load_lists.entry_list() {
      row.key < names.size == allowances.size
        and plan.entries[at].name == names[row.key]
        and plan.entries[at].is_deferred == not graph.starts.has(row.key)
        and plan.entries[at].loads == row.value.chunks
        and plan.entries[at].size == rules.load_weight(graph, layout, row.value.chunks)
        and plan.entries[at].extra == row.value.extra
        and plan.entries[at].allowance == allowances[row.key]
    }
}

pub spec fn are_named_chunks(
  chunks: [Chunk],
  layout: Layout,
  graph: Network,
  names: [Text],
) -> Bool {
  chunks.size == layout.chunks.size and every at, nodes in layout.chunks {
    stands_for(nodes, chunks[at].nodes, names)
      and chunks[at].size == graph.weight(nodes)
      and chunks[at].is_eager == graph.has_eager(nodes)
  }
}

internal fn name_layout(
  layout: Layout,
  graph: Network,
  allowances: [Weight],
  names: [Text],
) -> Plan {
  proved require rules.is_well_formed(graph, layout),
    names.size == allowances.size == graph.sizes.size
  claim is_named(result, layout, graph, allowances, names)

  chunks = layout.chunks.map(nodes => Chunk {
    nodes: name_each(nodes, names),
    size: graph.weigh(nodes),
    is_eager: graph.is_any_eager(nodes),
  })

  prove are_named_chunks(chunks, layout, graph, names)

  prove every _, list in layout.load_lists {
    size_of_each(list.chunks, chunks) == rules.load_weight(graph, layout, list.chunks)
  }

  starts = Set.of(graph.starts)
  entries = layout.load_lists.map((entry, list) => EntryPlan {
    name: names[entry],
    is_deferred: not starts.has(entry),
    loads: list.chunks,
    size: total_size(list.chunks, chunks),
    extra: list.extra,
    allowance: allowances[entry],
  })

  Plan { chunks, entries, unreached: name_each(layout.unreached, names) }
}

spec fn size_of_each(loads: [Size], chunks: [Chunk]) -> Int {
  loads.sum(chunk => if chunk < chunks.size { chunks[chunk].size } else { 0 })
}

fn total_size(loads: [Size], chunks: [Chunk]) -> Weight {
  proved require size_of_each(loads, chunks) <= Int.max_value(),
    every chunk in loads { chunk < chunks.size }
  claim result == size_of_each(loads, chunks)

  var total = 0
  for chunk in loads { total += chunks[chunk].size }

  total
}

internal fn name_each(nodes: [Size], names: [Text]) -> List<Text> {
  proved require every node in nodes { node < names.size }
  claim stands_for(nodes, result, names)

  nodes.map(node => names[node])
}
