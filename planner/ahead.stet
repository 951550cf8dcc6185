// Works out what an entry could load ahead, for the entries that it opens. Here an entry is a
// position in the list of entries.

import bitset { BitSet }
import ../chunkplan { Node, Plan, Problem }
import ./entries { find_entries }
import ./network { Weight }
import ./numbering { number_graph, number_names }
import ./routes { Routes }
import ./sharing { find_shares }

// A chunk that's safe to load early.
data Prospect {
  chunk: Size,
  size: Weight,
  loaders: Loaders,
  lacking: BitSet,  // The entries that can be open without it.
}

// Each ahead list looks at every prospect's loaders, and most have few. Those are quicker to go
// over as a list than as a whole set of bits.
type Loaders = few(List<Size>) | many(BitSet)

fn Loaders.of(set: BitSet, entry_count: Size) -> Loaders {
  if set.count() <= entry_count / 64 { :few(set.list()) } else { :many(set) }
}

fn Loaders.has_any(self, entries: BitSet) -> Bool {
  match self {
    :few(list) => list.any(entry => entries.has(entry))
    :many(set) => set.has_any(entries)
  }
}

fn Loaders.count_shared(self, entries: BitSet) -> Size {
  match self {
    :few(list) => list.count(entry => entries.has(entry))
    :many(set) => set.count_shared(entries)
  }
}

// A prospect that one entry might list, and how many of the entries that it opens load it.
data Candidate { chunk: Size, size: Weight, demand: Size }

pub type Outlook {
  positions: Map<Text, Size>,
  routes: Routes,
  prospects: List<Prospect>,  // In order of size, and then of chunk.
}

pub fn Outlook.new(nodes: [Node], entry_points: [Text], plan: Plan) -> Outlook fails Problem {
  (graph, names) = number_graph(nodes, entry_points)
  found = find_entries(graph, graph.needed())
  routes = Routes(graph, found, find_shares(found, graph))
  positions = number_names(found.map(entry => names[entry.node]))

  // An eager chunk would take effect before an entry that needs it opens.
  var safe = List.filled_by(plan.chunks.size, chunk => Size(chunk))
  safe.retain(chunk => not plan.chunks[chunk].is_eager)
  safe.sort_by(chunk => plan.chunks[chunk].size)

  loaders = loaders_of_each_chunk(plan, positions)
  prospects = safe.map(chunk => Prospect {
    chunk,
    size: plan.chunks[chunk].size,
    loaders: Loaders.of(loaders[chunk], found.size),
    lacking: routes.cover(loaders[chunk]).lacking,
  })

  Outlook { positions, routes, prospects }
}

fn loaders_of_each_chunk(plan: Plan, positions: Map<Text, Size>) -> List<BitSet> {
  var loaders = List.filled(plan.chunks.size, BitSet.new())
  for entry in plan.entries {
    position = positions.get(entry.name) else never
    for chunk in entry.loads { loaders[chunk].add(position) }
  }

  loaders
}

// Returns none for a name that's no entry.
pub fn Outlook.ahead_list(self, name: Str, budget: Weight) -> List<Size>? {
  var candidates = @candidates(try @positions.get(name))

  // The sort is stable, so ties stay in the order of the prospects.
  candidates.sort_by_int(candidate => -candidate.demand)
  fit(candidates, budget)
}

fn Outlook.candidates(self, entry: Size) -> List<Candidate> {
  opened = @routes.opened_by(entry)
  var candidates = List<Candidate>()
  for prospect in @prospects {
    if prospect.loaders.has_any(opened) and prospect.lacking.has(entry) {
      demand = prospect.loaders.count_shared(opened)
      candidates.push(Candidate { chunk: prospect.chunk, size: prospect.size, demand })
    }
  }

  candidates
}

// Lists each candidate that fits in what the earlier ones have left of the budget.
fn fit(candidates: [Candidate], budget: Weight) -> List<Size> {
  var listed = List<Size>(), left = budget
  for candidate in candidates {
    if candidate.size <= left {
      listed.push(candidate.chunk)
      left -= candidate.size
    }
  }

  listed
}
