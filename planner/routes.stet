// Works out which entries have to load something, given the routes by which each can be opened. A
// route begins at an entry point, and each entry on it opens the next. Here an entry is a position
// in the list of entries.

part proofs/routes

import bitset { BitSet }
import ./entries { Entry, are_entries, is_listed }
import ./network { Network, Steps, are_in_range, fewer_are_missing, has_link, is_below, missing }
import ./rules
import ./sharing { Share, add_to_each, are_shares }

// A search runs for every chunk, so it mustn't spend a whole set of bits on each entry. A few links
// are kept as a list. Many are kept as a menu, which entries may share, and is followed only once.
pub type Routes {
  starts: BitSet,
  links: List<List<Size>>,  // What each entry opens, apart from its menus.
  shown: List<List<Size>>,  // The menus of each entry.
  menus: List<BitSet>,      // What each menu opens.
}
  claim @shown.size == @links.size and is_below(@starts, @links.size)
  claim are_in_range(@links, @links.size) and are_in_range(@shown, @menus.size)
  claim every menu in @menus { is_below(menu, @links.size) }

pub spec fn Routes.count(self) -> Int { @links.size }

pub spec fn Routes.is_start(self, entry: Int) -> Bool { @starts.has(entry) }

pub spec fn Routes.can_open(self, from: Int, to: Int) -> Bool {
  has_link(@links, from, to)
    or any at, menu in @menus { has_link(@shown, from, at) and menu.has(to) }
}

// Whether these are the routes among `entries`.
pub spec fn Routes.are_among(self, entries: [Entry], graph: Network) -> Bool {
  @count() == entries.size
    and (every at, entry in entries { @is_start(at) == not entry.is_deferred })
    and every from, opener in entries {
      every to, entry in entries {
        @can_open(from, to) == rules.opens(graph, opener.node, entry.node)
      }
    }
}

// Whether an entry is an entry point, or is opened by one of `passed`.
pub spec fn Routes.is_next(self, passed: BitSet, entry: Int) -> Bool {
  @is_start(entry) or any from: Int { passed.has(from) and @can_open(from, entry) }
}

// Whether there's a route to an entry on which all the earlier ones are in `passed`.
pub spec fn Routes.has_route(self, passed: BitSet, entry: Int) -> Bool {
  opaque
  any steps: Steps { @has_route_in(passed, entry, steps.count) }
}

pub spec fn Routes.has_route_in(self, passed: BitSet, entry: Int, steps: Int) -> Bool {
  if steps <= 0 { return @is_start(entry) }
  any from in 0..@count() {
    passed.has(from) and @can_open(from, entry) and @has_route_in(passed, from, steps - 1)
  }
}

// Whether each of these entries has a route that stays among them.
pub spec fn Routes.is_connected(self, set: BitSet) -> Bool {
  every entry: Int {
    if set.has(entry) { @is_next(set, entry) and @has_route(set, entry) }
  }
}

// An entry that's in neither set is certain to find the thing loaded already.
pub data Coverage {
  loaders: BitSet,
  lacking: BitSet,  // The entries that can be open without it.
}

pub fn Routes.new(graph: Network, entries: [Entry], shares: [Share]) -> Routes {
  proved require are_entries(entries, graph), are_shares(shares, entries, graph)
  claim result.are_among(entries, graph)

  var positions = Map<Size, Size>(), starts = BitSet.new()
  for position, entry in entries {
    invariant are_positions(positions, entries[..position])
    invariant every at: Int {
      starts.has(at) == (0 <= at < position and not entries[at].is_deferred)
    }

    positions[entry.node] = position
    if not entry.is_deferred { starts.add(position) }
  }

  nothing = List.filled(entries.size, List<Size>())
  var routes = Routes { starts, links: nothing, shown: nothing, menus: [] }

  // A search takes about as long over this many links as over one menu. It only affects speed.
  few = 4 + entries.size / 512

  var own = List.filled(entries.size, BitSet.new())
  for share in shares {
    targets = look_up(graph.deferred_targets(BitSet.of(share.nodes)).list(), positions, entries)
    if share.users.count() > few and targets.count() > few {
      routes.add_menu(share.users.list(), targets)
    } else {
      for target in targets.list() { add_to_each(edit own, share.users, target) }
    }
  }

  for entry, targets in own {
    if targets.count() > few {
      routes.add_menu([entry], targets)
    } else {
      routes.links[entry] = targets.list()
    }
  }

  routes
}

// Lets each of `users` open each of `targets`.
fn Routes.add_menu(edit self, users: [Size], targets: BitSet) {
  proved require is_below(targets, @count()), every user in users { user < @count() }

  for user in users { @shown[user].push(@menus.size) }
  @menus.push(targets)
}

fn look_up(nodes: [Size], positions: Map<Size, Size>, entries: [Entry]) -> BitSet {
  proved require are_positions(positions, entries)
  proved require every node in nodes { is_listed(entries, node) }
  claim every at: Int {
    result.has(at) == (0 <= at < entries.size and nodes.has(entries[at].node))
  }

  BitSet.of(nodes.map(node => positions.get(node) else panic("what an entry opens is an entry")))
}

// Says who has to load something that `users` need. That's each user that some route reaches
// without passing another, so this follows every route as far as its first user.
pub fn Routes.cover(self, users: BitSet) -> Coverage {
  claim @is_connected(result.lacking)
  claim every entry: Int {
    result.loaders.has(entry) == (@is_next(result.lacking, entry) and users.has(entry))
  }

  claim every entry: Int {
    result.lacking.has(entry) == (@is_next(result.lacking, entry) and not users.has(entry))
  }

  var seen = copy @starts, queue = @starts.list()
  var followed = BitSet.new()  // These are menus.
  var offered = BitSet.new()   // What those open, until it's queued.

  // After the starts, an entry is queued at most once, so this many turns follow every route.
  turns = queue.size + @links.size + 1
  for done in 0..turns {
    // This goes over whole sets, so it isn't done on every turn.
    if done == queue.size or done % 256 == 0 {
      offered.remove_all(seen)
      enqueue(edit queue, edit seen, offered.list())
      if done == queue.size or seen.complement(@links.size).is_empty() { break }
    }

    from = queue[done]
    if users.has(from) { continue }
    enqueue(edit queue, edit seen, @links[from])
    for menu in @shown[from] {
      if followed.add(menu) { offered.add_all(@menus[menu]) }
    }
  }

  var loaders = copy seen
  loaders.retain_all(users)
  seen.remove_all(users)
  Coverage { loaders, lacking: seen }
}

// Queues each of `targets` that hasn't been seen.
fn enqueue(edit queue: List<Size>, edit seen: BitSet, targets: [Size]) {
  for target in targets {
    if seen.add(target) { queue.push(target) }
  }
}
