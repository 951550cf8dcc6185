// Works out which entries have to load something, given the routes by which each can be opened. A
// route begins at an entry point, and each entry on it opens the next. Here an entry is a position
// in the list of entries.

part proofs/routes

import bitset { BitSet }
import ./entries { Entry, is_complete, is_listed }
import ./network { Steps, fewer_are_missing, is_below, missing }

// These are bit sets because one shared menu is enough to let every entry open every other.
pub type Routes { starts: BitSet, opens: List<BitSet> }
  claim is_below(@starts, @opens.size) and every opened in @opens { is_below(opened, @opens.size) }

pub spec fn Routes.count(self) -> Int { @opens.size }

pub spec fn Routes.is_start(self, entry: Int) -> Bool { @starts.has(entry) }

pub spec fn Routes.can_open(self, from: Int, to: Int) -> Bool {
  0 <= from < @opens.size and @opens[from].has(to)
}

// Whether these are the routes among `entries`.
pub spec fn Routes.are_among(self, entries: [Entry]) -> Bool {
  @count() == entries.size
    and (every at, entry in entries { @is_start(at) == not entry.is_deferred })
    and every from, opener in entries {
      every to, entry in entries { @can_open(from, to) == opener.opens.has(entry.node) }
    }
}

// Whether an entry is an entry point, or is opened by one of `passed`.
pub spec fn Routes.is_next(self, passed: BitSet, entry: Int) -> Bool {
  @is_start(entry) or any from: Int { passed.has(from) and @can_open(from, entry) }
}

// Whether there's a route to an entry on which all the earlier ones are in `passed`.
pub spec fn Routes.has_route(self, passed: BitSet, entry: Int) -> Bool {
  opaque
  any steps: Steps { @has_route_in(passed, entry, steps.count) }
}

pub spec fn Routes.has_route_in(self, passed: BitSet, entry: Int, steps: Int) -> Bool {
  if steps <= 0 { return @is_start(entry) }
  any from in 0..@count() {
    passed.has(from) and @can_open(from, entry) and @has_route_in(passed, from, steps - 1)
  }
}

// Whether each of these entries has a route that stays among them.
pub spec fn Routes.is_connected(self, set: BitSet) -> Bool {
  every entry: Int {
    if set.has(entry) { @is_next(set, entry) and @has_route(set, entry) }
  }
}

// An entry that's in neither set is certain to find the thing loaded already.
pub data Coverage {
  loaders: BitSet,
  lacking: BitSet,  // The entries that can be open without it.
}

pub fn Routes.new(entries: [Entry]) -> Routes {
  proved require is_complete(entries), entries.all_distinct(entry => entry.node)
  claim result.are_among(entries)

  var positions = Map<Size, Size>(), starts = BitSet.new()
  for position, entry in entries {
    invariant are_positions(positions, entries[..position])
    invariant every at: Int {
      starts.has(at) == (0 <= at < position and not entries[at].is_deferred)
    }

    positions[entry.node] = position
    if not entry.is_deferred { starts.add(position) }
  }

  Routes { starts, opens: entries.map(entry => look_up(entry.opens, positions, entries)) }
}

fn look_up(nodes: [Size], positions: Map<Size, Size>, entries: [Entry]) -> BitSet {
  proved require are_positions(positions, entries)
  proved require every node in nodes { is_listed(entries, node) }
  claim every at: Int {
    result.has(at) == (0 <= at < entries.size and nodes.has(entries[at].node))
  }

  BitSet.of(nodes.map(node => positions.get(node) else panic("what an entry opens is an entry")))
}

// Says who has to load something that `users` need. That's each user that some route reaches
// without passing another, so this follows every route as far as its first user.
pub fn Routes.cover(self, users: BitSet) -> Coverage {
  claim @is_connected(result.lacking)
  claim every entry: Int {
    result.loaders.has(entry) == (@is_next(result.lacking, entry) and users.has(entry))
  }

  claim every entry: Int {
    result.lacking.has(entry) == (@is_next(result.lacking, entry) and not users.has(entry))
  }

  spec others = users.complement(@opens.size)
  proof routes_go_on(self, others)

  var seen = copy @starts, newest = copy @starts

  // Each round but the last comes to a new entry, so this many always follow every route.
  rounds = @opens.size + 1
  for round in 0..rounds {
    invariant newest.is_empty() or missing(seen, @count()) + round < rounds
    invariant every entry: Int {
      if @is_start(entry) or newest.has(entry) { seen.has(entry) }
    }

    invariant every entry: Int {
      if seen.has(entry) { 0 <= entry < @count() and @has_route(others, entry) }
    }

    invariant every from: Int, to: Int {
      if seen.has(from) and not newest.has(from) and not users.has(from) and @can_open(from, to) {
        seen.has(to)
      }
    }

    if newest.is_empty() { break }
    newest.remove_all(users)
    var next = @opened_by(newest)
    next.remove_all(seen)
    spec before = seen
    seen.add_all(next)
    proof fewer_are_missing(before, seen, @count())
    prove next.is_empty() or missing(seen, @count()) < missing(before, @count()) by {
      prove if next.first_from(0) is some(entry) { seen.has(entry) and not before.has(entry) }
    }

    newest = next
  }

  prove every entry: Int { not newest.has(entry) }
  var loaders = copy seen
  loaders.retain_all(users)
  seen.remove_all(users)
  proof routes_stay_within(self, others, seen)
  Coverage { loaders, lacking: seen }
}

fn Routes.opened_by(self, openers: BitSet) -> BitSet {
  proved require is_below(openers, @count())
  claim every to: Int {
    result.has(to) == any from: Int { openers.has(from) and @can_open(from, to) }
  }

  var opened = BitSet.new()
  for entry in openers.iter() {
    invariant every to: Int {
      opened.has(to) == any from: Int {
        openers.has(from) and not _rest.has(from) and @can_open(from, to)
      }
    }

    opened.add_all(@opens[entry])
  }

  opened
}
