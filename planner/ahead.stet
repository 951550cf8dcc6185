// Works out what an entry could load ahead, for the entries that it opens. Here an entry is a
// position in the list of entries.

part proofs/ahead

import bitset { BitSet }
import ../chunkplan { EntryPlan, Node, Plan, Problem }
import ../rules
import ./entries { Entry, are_entries, is_listed, is_needed }
import ./network { Network, Steps, Weight }
import ./numbering { are_numbers, is_equivalent, number_graph, number_names }
import ./routes { Routes }
import ./rules as numbered
import ./sets { add_to_each }
import ./survey { entries_and_routes }

// A chunk that's safe to load early.
data Prospect {
  chunk: Size,
  size: Weight,
  loaders: Loaders,
  lacking: BitSet,  // The entries that can be open without it.
}

// Each ahead list looks at every prospect's loaders, and most have few. Those are quicker to go
// over as a list than as a whole set of bits.
type Loaders = few(List<Size>) | many(BitSet)

spec fn Loaders.has(self, entry: Int) -> Bool {
  match self {
    :few(list) => any listed in list { listed == entry }
    :many(set) => set.has(entry)
  }
}

fn Loaders.of(set: BitSet, entry_count: Size) -> Loaders {
  claim every entry: Int { result.has(entry) == set.has(entry) }

  if set.count() <= entry_count / 64 { :few(set.list()) } else { :many(set) }
}

fn Loaders.count(self) -> Size {
  match self {
    :few(list) => list.size
    :many(set) => set.count()
  }
}

fn Loaders.has_any(self, entries: BitSet) -> Bool {
  claim result == any entry: Int { @has(entry) and entries.has(entry) }

  match self {
    :few(list) => list.any(entry => entries.has(entry))
    :many(set) => set.has_any(entries)
  }
}

fn Loaders.count_shared(self, entries: BitSet) -> Size {
  match self {
    :few(list) => list.count(entry => entries.has(entry))
    :many(set) => set.count_shared(entries)
  }
}

// A prospect that one entry might list, and how many of the entries that it opens load it.
data Candidate { chunk: Size, size: Weight, demand: Size }

// The prospects that more than `cutoff` entries load. Only these can be in more demand than that,
// so they're tried first, and often leave no room in the budget for the rest.
data Shortlist { cutoff: Size, prospects: List<Prospect> }

// An entry's ahead list in the making.
data Basket {
  entry: Size,
  opened: BitSet,
  budget: Weight,
  chunks: List<Size> = [],
  taken: BitSet = BitSet.new(),  // The same chunks, as a set.
  left: Weight,                  // Of the budget.
}

pub type Outlook {
  nodes: ProofOnly<List<Node>>,
  entry_points: ProofOnly<List<Text>>,
  plan: ProofOnly<Plan>,
  names: ProofOnly<List<Text>>,  // Of the entries.
  positions: Map<Text, Size>,
  routes: Routes,
  prospects: List<Prospect>,    // In order of size, and then of chunk.
  shortlists: List<Shortlist>,  // The shortest first.
}
  claim @site().is_sound() and are_numbers(@positions, @names)
  claim are_prospects(@prospects, @site()) and has_each_safe_chunk(@prospects, @plan)
  claim every shortlist in @shortlists { are_prospects(shortlist.prospects, @site()) }

pub spec fn Outlook.is_of(self, nodes: [Node], entry_points: [Text], plan: Plan) -> Bool {
  identical(@nodes, nodes) and @entry_points == entry_points and identical(@plan, plan)
}

internal fn Outlook.new(nodes: [Node], entry_points: [Text], plan: Plan) -> Outlook fails Problem {
  proved require rules.lists_each_entry(nodes, entry_points, plan)
  claim succeeds == (rules.has_unique_names(nodes) and rules.is_valid_graph(nodes, entry_points))
  claim if succeeds { result.is_of(nodes, entry_points, plan) }

  (graph, node_names) = number_graph(nodes, entry_points)
  (found, routes) = entries_and_routes(graph)
  names = found.map(entry => node_names[entry.node])
  spec site = Site { nodes, entry_points, plan, names, routes }
  proof routes_carry_over(site, graph, node_names, found)

  positions = number_names(names)
  loaders = loaders_of_each_chunk(plan, positions)
  chunks = safe_chunks(plan)
  prospects = chunks.map(chunk => Prospect {
    chunk,
    size: plan.chunks[chunk].size,
    loaders: Loaders.of(loaders[chunk], names.size),
    lacking: routes.cover(loaders[chunk]).lacking,
  })

  prove every at, prospect in prospects {
    prospect.chunk == chunks[at] and prospect.is_of(site)
  } by {
    lacking_is_exact(site, chunks[at], prospect.lacking)
  }

  Outlook {
    nodes: proof_only(nodes),
    entry_points: proof_only(entry_points),
    plan: proof_only(plan),
    names: proof_only(names),
    positions,
    routes,
    shortlists: make_shortlists(prospects),
    prospects,
  }
}

// Each has up to an eighth as many as the next, so together they add little time or memory.
fn make_shortlists(prospects: [Prospect]) -> List<Shortlist> {
  proved require are_by_size(prospects)
  claim every shortlist in result { are_some_of(shortlist.prospects, prospects) }

  counts = prospects.map(prospect => prospect.loaders.count()).sorted()
  var shortlists = List<Shortlist>(), length = prospects.size / 8
  while length > 0 {
    decreases length
    invariant 0 <= length <= counts.size / 8
    invariant every shortlist in shortlists { are_some_of(shortlist.prospects, prospects) }

    cutoff = counts[counts.size - 1 - length]
    kept = prospects.filter(prospect => prospect.loaders.count() > cutoff)
    shortlists.insert(0, Shortlist { cutoff, prospects: kept })
    length /= 8
  }

  shortlists
}

// Returns the chunks that are safe to load early, in order of size. An eager one would take effect
// before an entry that needs it opens.
fn safe_chunks(plan: Plan) -> List<Size> {
  claim result.all_distinct(chunk => chunk)
  claim every chunk in result { chunk < plan.chunks.size and not plan.chunks[chunk].is_eager }
  claim every at, chunk in plan.chunks {
    chunk.is_eager or any listed in result { listed == at }
  }

  claim every later, chunk in result {
    every at in 0..later { plan.chunks[result[at]].size <= plan.chunks[chunk].size }
  }

  var safe = List<Size>()
  for at, chunk in plan.chunks {
    invariant every listed in safe { listed < at and not plan.chunks[listed].is_eager }

    if not chunk.is_eager { safe.push(at) }
  }

  safe.sort_by(chunk => plan.chunks[chunk].size)
  safe
}

fn loaders_of_each_chunk(plan: Plan, positions: Map<Text, Size>) -> List<BitSet> {
  proved require every entry in plan.entries {
    positions.has(entry.name) and every chunk in entry.loads { chunk < plan.chunks.size }
  }

  claim result.size == plan.chunks.size
  claim every chunk, set in result {
    every at: Int { set.has(at) == is_loader(plan.entries, positions, at, chunk) }
  }

  var loaders = List.filled(plan.chunks.size, BitSet.new())
  for done, entry in plan.entries {
    invariant every chunk, set in loaders {
      every at: Int {
        set.has(at) == is_loader(plan.entries[..done], positions, at, chunk)
      }
    }

    add_to_each(edit loaders, BitSet.of(entry.loads), positions.get(entry.name) else never)
  }

  loaders
}

// Returns none for a name that's no entry.
pub fn Outlook.ahead_list(self, name: Str, budget: Weight) -> List<Size>? {
  claim (result is not none) == rules.is_entry(@nodes, @entry_points, name)
  claim if result is some(list) {
    rules.is_ahead_list(@nodes, @entry_points, @plan, name, budget, list)
  }

  entry = try @positions.get(name)
  opened = @routes.opened_by(entry)
  if opened.is_empty() { return [] }

  var basket = Basket { entry, opened, budget, left: budget }
  for shortlist in @shortlists {
    if shortlist.cutoff < opened.count() {
      candidates = @candidates(shortlist.prospects, basket)
      @fill(edit basket, candidates.filter(candidate => candidate.demand > shortlist.cutoff))
    }
  }

  rest = @candidates(@prospects, basket)
  @fill(edit basket, rest)
  basket.chunks
}

// Returns the candidates among `prospects` that aren't in the basket, and that it has room for.
fn Outlook.candidates(self, prospects: [Prospect], basket: Basket) -> List<Candidate> {
  proved require basket.is_sound(@site()), are_prospects(prospects, @site())
  claim are_candidates(result, @site(), basket)
  claim every prospect in prospects { is_offered(prospect, result, @site(), basket) }

  var candidates = List<Candidate>()
  for at, prospect in prospects {
    invariant are_candidates(candidates, @site(), basket)
    invariant every candidate in candidates {
      any done in 0..at { prospects[done].chunk == candidate.chunk }
    }

    if prospect.size > basket.left { break }
    proof prospect_tells_candidate(prospect, @site(), basket.entry, basket.opened)
    if prospect.loaders.has_any(basket.opened)
        and not basket.taken.has(prospect.chunk)
        and prospect.lacking.has(basket.entry) {
      demand = prospect.loaders.count_shared(basket.opened)
      candidates.push(Candidate { chunk: prospect.chunk, size: prospect.size, demand })
    }
  }

  candidates
}

// Goes over the candidates in order of demand, and adds each that fits in what's left.
fn Outlook.fill(self, edit basket: Basket, take candidates: List<Candidate>) {
  proved require basket.is_sound(@site()), are_candidates(candidates, @site(), basket)
  claim basket.is_sound(@site()) and basket.extends(old basket)
  claim every candidate in old candidates { basket.is_done_with(candidate) }

  // The sort is stable, so ties stay in the order of the prospects.
  candidates.sort_by_int(candidate => -candidate.demand)
  for at, candidate in candidates {
    invariant basket.is_sound(@site()) and basket.extends(old basket)
    invariant every done in candidates[..at] { basket.is_done_with(done) }
    invariant every later in at..candidates.size { not basket.taken.has(candidates[later].chunk) }

    if candidate.size <= basket.left {
      basket.chunks.push(candidate.chunk)
      basket.taken.add(candidate.chunk)
      basket.left -= candidate.size
    }
  }
}
