// Turns a layout into a Plan, with names in place of its numbers.

import ../chunkplan { Chunk, EntryPlan, Plan }
import ./layout { Layout, LoadList }
import ./network { Network, Weight }
import ./numbering { stands_for }
import ./rules

// Whether a plan says just what the layout does.
pub spec fn is_named(
  plan: Plan,
  layout: Layout,
  graph: Network,
  allowances: [Weight],
  names: [Text],
) -> Bool {
  are_named_chunks(plan.chunks, layout, graph, names)
    and stands_for(layout.unreached, plan.unreached, names)
    and plan.entries.size == layout.load_lists.size
    and every at, row in layout.load_lists.entry_list() {
      is_named_entry(plan.entries[at], row.key, row.value, layout, graph, allowances, names)
    }
}

spec fn is_named_entry(
  entry: EntryPlan,
  node: Size,
  list: LoadList,
  layout: Layout,
  graph: Network,
  allowances: [Weight],
  names: [Text],
) -> Bool {
  node < names.size == allowances.size
    and entry.name == names[node]
    and entry.is_deferred == not graph.starts.has(node)
    and entry.loads == list.chunks
    and entry.size == rules.load_weight(graph, layout, list.chunks)
    and entry.extra == list.extra
    and entry.allowance == allowances[node]
}

pub spec fn are_named_chunks(
  chunks: [Chunk],
  layout: Layout,
  graph: Network,
  names: [Text],
) -> Bool {
  chunks.size == layout.chunks.size and every at, nodes in layout.chunks {
    stands_for(nodes, chunks[at].nodes, names)
      and chunks[at].size == graph.weight(nodes)
      and chunks[at].is_eager == graph.has_eager(nodes)
  }
}

internal fn name_layout(
  layout: Layout,
  graph: Network,
  allowances: [Weight],
  names: [Text],
) -> Plan {
  proved require rules.is_well_formed(graph, layout),
    names.size == allowances.size == graph.sizes.size
  claim is_named(result, layout, graph, allowances, names)

  // These are loops because a program that uses the package can't prove them as closures.
  var chunks = List<Chunk>()
  for done, nodes in layout.chunks {
    invariant chunks.size == done and every at, chunk in chunks {
      stands_for(layout.chunks[at], chunk.nodes, names)
        and chunk.size == graph.weight(layout.chunks[at])
        and chunk.is_eager == graph.has_eager(layout.chunks[at])
    }

    chunks.push(Chunk {
      nodes: name_each(nodes, names),
      size: graph.weigh(nodes),
      is_eager: graph.is_any_eager(nodes),
    })
  }

  prove every _, list in layout.load_lists {
    size_of_each(list.chunks, chunks) == rules.load_weight(graph, layout, list.chunks)
  }

  starts = Set.of(graph.starts)
  var entries = List<EntryPlan>()
  spec rows = layout.load_lists.entry_list()
  for node, list in layout.load_lists {
    invariant entries.size + _rest.size() == rows.size and every at, entry in entries {
      is_named_entry(entry, rows[at].key, rows[at].value, layout, graph, allowances, names)
    }

    entries.push(EntryPlan {
      name: names[node],
      is_deferred: not starts.has(node),
      loads: list.chunks,
      size: total_size(list.chunks, chunks),
      extra: list.extra,
      allowance: allowances[node],
    })
  }

  Plan { chunks, entries, unreached: name_each(layout.unreached, names) }
}

spec fn size_of_each(loads: [Size], chunks: [Chunk]) -> Int {
  loads.sum(chunk => if chunk < chunks.size { chunks[chunk].size } else { 0 })
}

fn total_size(loads: [Size], chunks: [Chunk]) -> Weight {
  proved require size_of_each(loads, chunks) <= Int.max_value(),
    every chunk in loads { chunk < chunks.size }
  claim result == size_of_each(loads, chunks)

  var total = 0
  for chunk in loads { total += chunks[chunk].size }

  total
}

internal fn name_each(nodes: [Size], names: [Text]) -> List<Text> {
  proved require every node in nodes { node < names.size }
  claim stands_for(nodes, result, names)

  nodes.map(node => names[node])
}
