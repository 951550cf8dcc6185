// Turns a layout into a Plan, with names in place of its numbers.

import ../chunkplan { Chunk, EntryPlan, Plan }
import ./layout { Layout, LoadList }
import ./network { Network, Weight }
import ./numbering { stands_for }
import ./rules

// Whether a plan says just what the layout does.
pub spec fn is_named(
  plan: Plan,
  layout: Layout,
  graph: Network,
  allowances: [Weight],
  names: [Text],
) -> Bool {
  are_named_chunks(plan.chunks, layout, graph, names)
    and stands_for(layout.unreached, plan.unreached, names)
    and plan.entries.size == layout.load_lists.size
    and every at, row in layout.load_lists.entry_list() {
      row.key < names.size == allowances.size
        and plan.entries[at].name == names[row.key]
        and plan.entries[at].is_deferred == not graph.starts.has(row.key)
        and plan.entries[at].loads == row.value.chunks
        and plan.entries[at].size == rules.load_weight(graph, layout, row.value.chunks)
        and plan.entries[at].extra == row.value.extra
        and plan.entries[at].allowance == allowances[row.key]
    }
}

pub spec fn are_named_chunks(
  chunks: [Chunk],
  layout: Layout,
  graph: Network,
  names: [Text],
) -> Bool {
  chunks.size == layout.chunks.size and every at, nodes in layout.chunks {
    stands_for(nodes, chunks[at].nodes, names) and chunks[at].size == graph.weight(nodes)
  }
}

pub fn name_layout(layout: Layout, graph: Network, allowances: [Weight], names: [Text]) -> Plan {
  proved require rules.is_well_formed(graph, layout),
    names.size == allowances.size == graph.sizes.size
  claim is_named(result, layout, graph, allowances, names)

  chunks =
    layout.chunks.map(nodes => Chunk { nodes: name_each(nodes, names), size: graph.weigh(nodes) })
  prove are_named_chunks(chunks, layout, graph, names)

  starts = Set.of(graph.starts)
  entries = layout.load_lists.map((entry, list) => EntryPlan {
    name: names[entry],
    is_deferred: not starts.has(entry),
    loads: list.chunks,
    size: list.chunks.sum(chunk => chunks[chunk].size),
    extra: list.extra,
    allowance: allowances[entry],
  })

  Plan { chunks, entries, unreached: name_each(layout.unreached, names) }
}

fn name_each(nodes: [Size], names: [Text]) -> List<Text> {
  proved require every node in nodes { node < names.size }
  claim stands_for(nodes, result, names)

  nodes.map(node => names[node])
}
