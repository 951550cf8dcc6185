// Works out what an entry could load ahead, for the entries that it opens. Here an entry is a
// position in the list of entries.

part proofs/ahead

import bitset { BitSet }
import ../chunkplan { EntryPlan, Node, Plan, Problem }
import ../rules
import ./entries { Entry, are_entries, find_entries, is_listed, is_needed }
import ./network { Network, Steps, Weight }
import ./numbering { are_numbers, is_equivalent, number_graph, number_names }
import ./routes { Routes }
import ./rules as numbered
import ./sharing { add_to_each, find_shares }

// A chunk that's safe to load early.
data Prospect {
  chunk: Size,
  size: Weight,
  loaders: Loaders,
  lacking: BitSet,  // The entries that can be open without it.
}

// Each ahead list looks at every prospect's loaders, and most have few. Those are quicker to go
// over as a list than as a whole set of bits.
type Loaders = few(List<Size>) | many(BitSet)

spec fn Loaders.has(self, entry: Int) -> Bool {
  match self {
    :few(list) => any listed in list { listed == entry }
    :many(set) => set.has(entry)
  }
}

fn Loaders.of(set: BitSet, entry_count: Size) -> Loaders {
  claim every entry: Int { result.has(entry) == set.has(entry) }

  if set.count() <= entry_count / 64 { :few(set.list()) } else { :many(set) }
}

fn Loaders.has_any(self, entries: BitSet) -> Bool {
  claim result == any entry: Int { @has(entry) and entries.has(entry) }

  match self {
    :few(list) => list.any(entry => entries.has(entry))
    :many(set) => set.has_any(entries)
  }
}

fn Loaders.count_shared(self, entries: BitSet) -> Size {
  match self {
    :few(list) => list.count(entry => entries.has(entry))
    :many(set) => set.count_shared(entries)
  }
}

// A prospect that one entry might list, and how many of the entries that it opens load it.
data Candidate { chunk: Size, size: Weight, demand: Size }

pub type Outlook {
  nodes: ProofOnly<List<Node>>,
  entry_points: ProofOnly<List<Text>>,
  plan: ProofOnly<Plan>,
  names: ProofOnly<List<Text>>,  // Of the entries.
  positions: Map<Text, Size>,
  routes: Routes,
  prospects: List<Prospect>,  // In order of size, and then of chunk.
}
  claim @site().is_sound() and are_numbers(@positions, @names)
  claim are_prospects(@prospects, @site())

pub spec fn Outlook.is_of(self, nodes: [Node], entry_points: [Text], plan: Plan) -> Bool {
  identical(@nodes, nodes) and @entry_points == entry_points and identical(@plan, plan)
}

internal fn Outlook.new(nodes: [Node], entry_points: [Text], plan: Plan) -> Outlook fails Problem {
  proved require rules.lists_each_entry(nodes, entry_points, plan)
  claim succeeds == (rules.has_unique_names(nodes) and rules.is_valid_graph(nodes, entry_points))
  claim if succeeds { result.is_of(nodes, entry_points, plan) }

  (graph, node_names) = number_graph(nodes, entry_points)
  found = find_entries(graph, graph.needed())
  routes = Routes(graph, found, find_shares(found, graph))
  names = found.map(entry => node_names[entry.node])
  spec site = Site { nodes, entry_points, plan, names, routes }
  proof routes_carry_over(site, graph, node_names, found)

  positions = number_names(names)
  loaders = loaders_of_each_chunk(plan, positions)
  chunks = safe_chunks(plan)
  prospects = chunks.map(chunk => Prospect {
    chunk,
    size: plan.chunks[chunk].size,
    loaders: Loaders.of(loaders[chunk], names.size),
    lacking: routes.cover(loaders[chunk]).lacking,
  })

  prove every at, prospect in prospects {
    prospect.chunk == chunks[at] and prospect.is_of(site)
  } by {
    lacking_is_exact(site, chunks[at], prospect.lacking)
  }

  Outlook {
    nodes: proof_only(nodes),
    entry_points: proof_only(entry_points),
    plan: proof_only(plan),
    names: proof_only(names),
    positions,
    routes,
    prospects,
  }
}

// Returns the chunks that are safe to load early, in order of size. An eager one would take effect
// before an entry that needs it opens.
fn safe_chunks(plan: Plan) -> List<Size> {
  claim result.all_distinct(chunk => chunk)
  claim every chunk in result { chunk < plan.chunks.size and not plan.chunks[chunk].is_eager }
  claim every at, chunk in plan.chunks {
    chunk.is_eager or any listed in result { listed == at }
  }

  var safe = List<Size>()
  for at, chunk in plan.chunks {
    invariant every listed in safe { listed < at and not plan.chunks[listed].is_eager }

    if not chunk.is_eager { safe.push(at) }
  }

  spec unsorted = safe
  safe.sort_by(chunk => plan.chunks[chunk].size)
  proof permutation_distinct(safe, unsorted, chunk => chunk)
  safe
}

fn loaders_of_each_chunk(plan: Plan, positions: Map<Text, Size>) -> List<BitSet> {
  proved require every entry in plan.entries {
    positions.has(entry.name) and every chunk in entry.loads { chunk < plan.chunks.size }
  }

  claim result.size == plan.chunks.size
  claim every chunk, set in result {
    every at: Int { set.has(at) == is_loader(plan.entries, positions, at, chunk) }
  }

  var loaders = List.filled(plan.chunks.size, BitSet.new())
  for done, entry in plan.entries {
    invariant every chunk, set in loaders {
      every at: Int {
        set.has(at) == is_loader(plan.entries[..done], positions, at, chunk)
      }
    }

    add_to_each(edit loaders, BitSet.of(entry.loads), positions.get(entry.name) else never)
  }

  loaders
}

// Returns none for a name that's no entry.
pub fn Outlook.ahead_list(self, name: Str, budget: Weight) -> List<Size>? {
  claim (result is not none) == rules.is_entry(@nodes, @entry_points, name)
  claim if result is some(list) {
    rules.is_ahead_list(@nodes, @entry_points, @plan, name, budget, list)
  }

  var candidates = @candidates(try @positions.get(name))
  spec unsorted = candidates

  // The sort is stable, so ties stay in the order of the prospects.
  candidates.sort_by_int(candidate => -candidate.demand)
  proof order_of_candidates_is_free(candidates, unsorted, @site(), name)
  fit(candidates, budget)
}

fn Outlook.candidates(self, entry: Size) -> List<Candidate> {
  proved require entry < @routes.count()
  claim are_candidates(result, @site(), @names[entry])

  opened = @routes.opened_by(entry)
  var candidates = List<Candidate>()
  for at, prospect in @prospects {
    invariant candidates.all_distinct(candidate => candidate.chunk)
    invariant every candidate in candidates {
      candidate.is_of(@site(), @names[entry])
        and any done in 0..at { @prospects[done].chunk == candidate.chunk }
    }

    invariant every done in 0..at {
      if @site().is_candidate(@names[entry], @prospects[done].chunk) {
        any candidate in candidates { candidate.chunk == @prospects[done].chunk }
      }
    }

    proof prospect_tells_candidate(prospect, @site(), entry, opened)
    if prospect.loaders.has_any(opened) and prospect.lacking.has(entry) {
      demand = prospect.loaders.count_shared(opened)
      candidates.push(Candidate { chunk: prospect.chunk, size: prospect.size, demand })
    }
  }

  candidates
}

// Lists each candidate that fits in what the earlier ones have left of the budget.
fn fit(candidates: [Candidate], budget: Weight) -> List<Size> {
  proved require candidates.all_distinct(candidate => candidate.chunk)
  claim result.all_distinct(chunk => chunk)
  claim every chunk in result {
    any candidate in candidates { candidate.chunk == chunk }
  }

  claim every plan: Plan {
    if have_sizes_of(candidates, plan) {
      is_filled(result, candidates, budget - rules.total_size(plan, result))
    }
  }

  var listed = List<Size>(), left = budget
  for at, candidate in candidates {
    invariant listed.all_distinct(chunk => chunk) and is_filled(listed, candidates[..at], left)
    invariant every plan: Plan {
      if have_sizes_of(candidates, plan) { left == budget - rules.total_size(plan, listed) }
    }

    if candidate.size <= left {
      listed.push(candidate.chunk)
      left -= candidate.size
    }
  }

  listed
}
