// A plain planner, written from README.md and NOTES.md, which shares no code with the real one. It
// works everything out afresh from a chunk's nodes, and is quick enough for a few hundred entries.

import chunkplan { Chunk, EntryPlan, Node, Options, Plan, Weight }
import ./model { needs_of }

data Entry { needs: Set<Text>, opens: Set<Text>, allowance: Int }

data App {
  sizes: Map<Text, Int>,
  eager: Set<Text>,
  entry_points: List<Text>,
  entries: Map<Text, Entry>,
}

// A chunk, the entries that load it, and those that can be open without it.
data Piece { nodes: List<Text>, size: Int, is_eager: Bool, loaders: List<Text>, lacking: Set<Text> }

fn read_app(nodes: [Node], entry_points: [Text], options: Options) -> App {
  var entries = Map<Text, Entry>(), waiting = copy entry_points
  while waiting.pop() is some(name) {
    if entries.has(name) { continue }
    needs = Set.of(needs_of(nodes, name))
    opens = nodes.filter(node => needs.has(node.name)).flat_map(node => node.deferred)
    allowance = options.allowances.get(name) else options.allowance
    entries[name] = Entry { needs, opens: Set.of(opens), allowance }
    waiting.extend(opens)
  }

  eager = Set.of(nodes.filter(node => node.is_eager).map(node => node.name))
  App { sizes: Map.of(nodes, node => (node.name, Int(node.size))), eager, entry_points, entries }
}

fn App.entry(self, name: Str) -> read Entry { @entries.get(name) else panic("{name} is no entry") }

fn App.weigh(self, names: [Text]) -> Int {
  names.sum(name => @sizes.get(name) else panic("{name} is no node"))
}

// On every route, a chunk is loaded by the first entry that needs any of it.
fn App.piece(self, nodes: [Text]) -> Piece {
  var loaders = List<Text>(), lacking = Set<Text>(), waiting = copy @entry_points
  while waiting.pop() is some(name) {
    if nodes.any(node => @entry(name).needs.has(node)) {
      loaders.push_unique(name)
    } else if lacking.add(name) {
      waiting.extend(@entry(name).opens.keys())
    }
  }

  is_eager = nodes.any(node => @eager.has(node))
  Piece { nodes: nodes.sorted(), size: @weigh(nodes), is_eager, loaders: loaders.sorted(), lacking }
}

// Each entry's extra weight.
fn App.extras(self, pieces: [Piece]) -> Map<Text, Int> {
  var extras = Map<Text, Int>()
  for piece in pieces {
    for name in piece.loaders {
      unneeded = piece.nodes.filter(node => not @entry(name).needs.has(node))
      extras.get_or_insert(name, 0) += @weigh(unneeded)
    }
  }

  extras
}

// What each entry is charged for a merge: all of the chunk that it might not have had.
fn charges(a: Piece, b: Piece) -> List<(Text, Int)> {
  a.loaders.filter(name => b.lacking.has(name)).map(name => (name, b.size))
    + b.loaders.filter(name => a.lacking.has(name)).map(name => (name, a.size))
}

// Whether an entry loads one piece, and might not have the other, which is eager.
fn is_barred(a: Piece, b: Piece) -> Bool {
  (b.is_eager and a.loaders.any(name => b.lacking.has(name)))
    or (a.is_eager and b.loaders.any(name => a.lacking.has(name)))
}

// Whether an entry loads one piece, and either loads the other too or is certain to have it.
fn helps(a: Piece, b: Piece) -> Bool {
  a.loaders.any(name => b.loaders.has(name) or b.is_certain_for(name))
    or b.loaders.any(name => a.is_certain_for(name))
}

fn Piece.is_certain_for(self, entry: Text) -> Bool {
  not @loaders.has(entry) and not @lacking.has(entry)
}

fn App.partner(self, pieces: [Piece], small: Piece) -> Int? {
  extras = @extras(pieces)
  affordable = List.filled_by(pieces.size, at => at).filter(at => {
    pieces[at].nodes != small.nodes and charges(small, pieces[at])
      .all(((name, charge)) => { (extras.get(name) else 0) + charge <= @entry(name).allowance })
  })

  helpful = affordable.filter(at => helps(small, pieces[at]) and not is_barred(small, pieces[at]))
  helpful.min_by(at => (charges(small, pieces[at]).sum(charge => charge.1), -pieces[at].size))
}

fn App.merged(self, take pieces: List<Piece>, min_size: Int) -> List<Piece> {
  loop {
    count = pieces.size
    for node in pieces.sorted_by(piece => piece.size).map(piece => piece.nodes[0]) {
      at = pieces.find_where(piece => piece.nodes.has(node)) else panic("{node} is lost")
      if pieces[at].size >= min_size { continue }
      partner = @partner(pieces, pieces[at]) else continue
      pieces[partner] = @piece(pieces[partner].nodes + pieces[at].nodes)
      pieces.remove(at)
    }

    if pieces.size == count { return pieces }
  }
}

pub fn plain_plan(nodes: [Node], entry_points: [Text], options: Options) -> Plan {
  app = read_app(nodes, entry_points, options)
  names = nodes.map(node => node.name).sorted()
  needed = names.filter(name => app.entries.any((_, entry) => entry.needs.has(name)))

  groups = needed.group_by(name => app.piece([name]).loaders).values()
  merged = app.merged(groups.map(group => app.piece(group)), options.min_chunk_size)
  pieces = merged.sorted_by(piece => piece.nodes[0])
  extras = app.extras(pieces)

  entries = app.entries.keys().sorted().map(name => {
    loads = List.filled_by(pieces.size, at => Size(at)).filter(at => pieces[at].loaders.has(name))
    EntryPlan {
      name,
      is_deferred: not entry_points.has(name),
      loads,
      size: loads.sum(at => pieces[at].size),
      extra: extras.get(name) else 0,
      allowance: app.entry(name).allowance,
    }
  })

  Plan {
    chunks: pieces.map(piece => Chunk {
      nodes: piece.nodes,
      size: piece.size,
      is_eager: piece.is_eager,
    }),
    entries,
    unreached: names.filter(name => not needed.has(name)),
  }
}

fn walk(links: Map<Text, List<Text>>, name: Text, edit seen: Set<Text>, edit listed: List<Text>) {
  if not seen.add(name) { return }
  for target in links.get(name) else panic("{name} is no node") {
    walk(links, target, edit seen, edit listed)
  }

  listed.push(name)
}

// Each entry's run list. This walks all that the entry needs, and only then leaves nodes out.
pub fn plain_run_lists(nodes: [Node], entry_points: [Text]) -> Map<Text, List<Text>> {
  app = read_app(nodes, entry_points, Options {})
  links = Map.of(nodes, node => (node.name, node.immediate))

  // For each node, the entries that are the first on some route to need it.
  first_users = Map.of(nodes, node => (node.name, app.piece([node.name]).loaders))
  Map.of(app.entries.keys(), entry => {
    var seen = Set<Text>(), listed = List<Text>()
    walk(links, entry, edit seen, edit listed)
    (entry, listed.filter(name => first_users.get(name) is some(users) and users.has(entry)))
  })
}

// Each entry's ahead list in the plain plan, for its own budget.
pub fn plain_ahead_lists(
  nodes: [Node],
  entry_points: [Text],
  options: Options,
  budgets: Map<Text, Weight>,
) -> Map<Text, List<Size>> {
  app = read_app(nodes, entry_points, options)
  plan = plain_plan(nodes, entry_points, options)
  pieces = plan.chunks.map(chunk => app.piece(chunk.nodes))
  Map.of(plan.entries, entry => {
    var demand = Map<Size, Int>()
    for next in plan.entries.filter(next => app.entry(entry.name).opens.has(next.name)) {
      for chunk in next.loads { demand.increment(chunk) }
    }

    demand.retain((chunk, _) => not entry.loads.has(chunk))
    demand.retain((chunk, _) => not pieces[chunk].is_certain_for(entry.name))
    demand.retain((chunk, _) => not pieces[chunk].is_eager)

    var listed = List<Size>()
    budget = budgets.get(entry.name) else panic("{entry.name} has no budget")
    for row in demand.entry_list().sorted_by(row => (-row.value, pieces[row.key].size, row.key)) {
      if (listed + [row.key]).sum(chunk => pieces[chunk].size) <= budget { listed.push(row.key) }
    }

    (entry.name, listed)
  })
}
