// Works out which entries have to load something, given the routes by which each can be opened. A
// route begins at an entry point, and each entry on it opens the next. Here an entry is a position
// in the list of entries.

part proofs/routes

import bitset { BitSet }
import ./entries { Entry, are_entries, is_listed, is_needed }
import ./network { Network, Steps, are_in_range, fewer_are_missing, has_link, is_in, missing }
import ./rules
import ./sets { add_few_to_each, add_many_to_each, is_below }
import ./sharing { Share, are_shares }

// These numbers, like those in `Thresholds`, only affect speed.

// An entry is popular if more entries than this open it, not counting by shared menus.
const few_openers = 8

// A search queues what its menus have offered on this early turn, and then at this interval.
const first_queueing_turn = 16
const turns_between_queueings = 256

// A search runs for every chunk, so it mustn't spend long on each entry. A few links are kept as a
// list. Many are kept as a menu, which entries may share. A menu is followed only once, and none is
// once all that's on them has been seen.
pub type Routes {
  starts: BitSet,
  links: List<List<Size>>,  // What each entry opens, apart from its menus.
  shown: List<List<Size>>,  // The menus of each entry.
  menus: List<BitSet>,      // What each menu opens.
  on_menus: BitSet,         // What any of them does.
}
  claim @shown.size == @links.size and is_below(@starts, @links.size)
  claim are_in_range(@links, @links.size) and are_in_range(@shown, @menus.size)
  claim every menu in @menus { is_below(menu, @links.size) and is_within(menu, @on_menus) }

pub spec fn Routes.count(self) -> Int { @links.size }

pub spec fn Routes.is_start(self, entry: Int) -> Bool { is_in(@starts, entry) }

pub spec fn Routes.can_open(self, from: Int, to: Int) -> Bool {
  has_link(@links, from, to)
    or any at, menu in @menus { has_link(@shown, from, at) and is_in(menu, to) }
}

// Whether these are the routes among `entries`.
pub spec fn Routes.are_among(self, entries: [Entry], graph: Network) -> Bool {
  @count() == entries.size
    and (every at, entry in entries { @is_start(at) == not entry.is_deferred })
    and every from, opener in entries {
      every to, entry in entries {
        @can_open(from, to) == rules.opens(graph, opener.node, entry.node)
      }
    }
}

// Whether an entry is an entry point, or is opened by one of `passed`.
pub spec fn Routes.is_next(self, passed: BitSet, entry: Int) -> Bool {
  @is_start(entry) or any from: Int { passed.has(from) and @can_open(from, entry) }
}

// Whether there's a route to an entry on which all the earlier ones are in `passed`.
pub spec fn Routes.has_route(self, passed: BitSet, entry: Int) -> Bool {
  opaque
  any steps: Steps { @has_route_in(passed, entry, steps.count) }
}

pub spec fn Routes.has_route_in(self, passed: BitSet, entry: Int, steps: Int) -> Bool {
  if steps <= 0 { return @is_start(entry) }
  any from in 0..@count() {
    passed.has(from) and @can_open(from, entry) and @has_route_in(passed, from, steps - 1)
  }
}

// Whether each of these entries has a route that stays among them.
pub spec fn Routes.is_connected(self, set: BitSet) -> Bool {
  every entry: Int {
    if set.has(entry) { @is_next(set, entry) and @has_route(set, entry) }
  }
}

// An entry that's in neither set is certain to find the thing loaded already.
pub data Coverage {
  loaders: BitSet,
  lacking: BitSet,  // The entries that can be open without it.
}

// What decides between lists and menus.
data Thresholds {
  few_links: Size,            // Up to this many links aren't worth a menu.
  few_unpopular_links: Size,  // Up to this many links to unpopular entries are kept off a menu.
  few_sharers: Size,          // A menu is only shared by more entries than this.
  most_shared_menus: Size,    // No entry shares more menus than this.
}

fn Thresholds.new(entry_count: Size) -> Thresholds {
  // A search takes about as long over this many links as over one menu, which has a bit for each
  // entry.
  links_per_menu = 4 + entry_count / 512
  Thresholds {
    few_links: links_per_menu,
    few_unpopular_links: 4 * links_per_menu,
    few_sharers: links_per_menu,
    most_shared_menus: links_per_menu,
  }
}

internal fn Routes.new(graph: Network, entries: [Entry], shares: [Share]) -> Routes {
  proved require are_entries(entries, graph), are_shares(shares, entries, graph)
  proved require every node: Int {
    is_needed(entries, graph, node) == rules.is_used(graph, node)
  }

  claim result.are_among(entries, graph)

  starts = find_starts(entries)
  nothing = List.filled(entries.size, List<Size>())
  var routes = Routes { starts, links: nothing, shown: nothing, menus: [], on_menus: BitSet.new() }
  thresholds = Thresholds(entries.size)
  own = routes.add_shared_menus(graph, entries, shares, thresholds)
  routes.add_own_links(own, thresholds)
  proof shares_open_what_entries_do(shares, entries, graph)
  routes
}

fn find_starts(entries: [Entry]) -> BitSet {
  claim every at: Int {
    result.has(at) == (0 <= at < entries.size and not entries[at].is_deferred)
  }

  var starts = BitSet.new()
  for position, entry in entries {
    if not entry.is_deferred { starts.add(position) }
  }

  starts
}

// Makes a menu of each share's deferred links, where that's worth it. Returns each entry's own
// links, which are to the rest of what it opens.
fn Routes.add_shared_menus(
  edit self,
  graph: Network,
  entries: [Entry],
  shares: [Share],
  thresholds: Thresholds,
) -> List<BitSet> {
  proved require are_entries(entries, graph), are_shares(shares, entries, graph)
  proved require @count() == entries.size, every from: Int, to: Int { not @can_open(from, to) }
  claim identical(@starts, old @starts) and identical(@links, old @links)
  claim result.size == entries.size and every set in result { is_below(set, entries.size) }
  claim every from, set in result {
    every to, entry in entries {
      (set.has(to) or @can_open(from, to))
        == any share in shares { share_opens(share, graph, from, entry.node) }
    }
  }

  positions = positions_by_node(entries)
  var own = List.filled(entries.size, BitSet.new())
  for at, share in shares {
    invariant own.size == entries.size and every set in own { is_below(set, entries.size) }
    invariant every from, set in own {
      every to, entry in entries {
        (set.has(to) or @can_open(from, to))
          == any done in shares[..at] { share_opens(done, graph, from, entry.node) }
      }
    }

    targets = look_up(graph.deferred_targets(BitSet.of(share.nodes)).list(), positions, entries)
    if targets.count() > thresholds.few_links {
      @offer(share.users, targets, thresholds, edit own)
    } else {
      add_few_to_each(edit own, share.users, targets)
    }
  }

  own
}

// Puts each entry's own links in its list, or on a menu that's only for it.
fn Routes.add_own_links(edit self, own: [BitSet], thresholds: Thresholds) {
  proved require own.size == @count(), every set in own { is_below(set, own.size) }
  proved require every list in @links { list.size == 0 }
  claim @count() == own.size and identical(@starts, old @starts)
  claim every from, set in own {
    every to: Int {
      @can_open(from, to) == ((old self).can_open(from, to) or set.has(to))
    }
  }

  popular = in_many(own, few_openers)
  for entry, targets in own {
    invariant @count() == own.size and identical(@starts, old @starts)
    invariant every from, set in own {
      every to: Int {
        @can_open(from, to) == ((old self).can_open(from, to) or (from < entry and set.has(to)))
      }
    }

    (listed, menu) = split_links(targets, popular, thresholds)
    @links[entry] = listed.list()
    if not menu.is_empty() { @add_menu([entry], menu) }
  }
}

// Returns the entries that are in more than `limit` of these sets. There's a set for each entry.
fn in_many(sets: [BitSet], limit: Int) -> BitSet {
  proved require every set in sets { is_below(set, sets.size) }

  var counts = List.filled(sets.size, 0), many = BitSet.new()
  for set in sets {
    for entry in set.iter() {
      if counts[entry] < limit { counts[entry] += 1 } else { many.add(entry) }
    }
  }

  many
}

// Splits an entry's own links into those to list and those to put on a menu. A search soon sees the
// `popular` entries, so it can stop following menus sooner if the others are kept off them.
fn split_links(targets: BitSet, popular: BitSet, thresholds: Thresholds) -> (BitSet, BitSet) {
  claim every to: Int { targets.has(to) == (result.0.has(to) or result.1.has(to)) }

  if targets.count() <= thresholds.few_links { return (targets, BitSet.new()) }

  var listed = copy targets, menu = copy targets
  listed.remove_all(popular)
  if listed.count() > thresholds.few_unpopular_links { listed.clear() }
  menu.remove_all(listed)
  (listed, menu)
}

// Gives `targets` to each of `users`, as a shared menu if enough of them have room for one more. A
// search goes over all of an entry's menus, so once it has a few, the rest go in its `own` set.
fn Routes.offer(
  edit self,
  users: BitSet,
  targets: BitSet,
  thresholds: Thresholds,
  edit own: [BitSet],
) {
  proved require is_below(users, @count()), is_below(targets, @count()), own.size == @count()
  claim identical(@starts, old @starts) and identical(@links, old @links)
  claim every from, set in own {
    every to: Int {
      (set.has(to) or @can_open(from, to))
        == ((old own)[from].has(to)
          or (old self).can_open(from, to)
          or (users.has(from) and targets.has(to)))
    }
  }

  var others = copy users
  sharers = users.list().filter(user => @shown[user].size < thresholds.most_shared_menus)
  if sharers.size > thresholds.few_sharers {
    @add_menu(sharers, targets)
    others.remove_all(BitSet.of(sharers))
  }

  add_many_to_each(edit own, others, targets)
}

// Lets each of `users` open each of `targets`.
fn Routes.add_menu(edit self, users: [Size], targets: BitSet) {
  proved require is_below(targets, @count()), every user in users { user < @count() }
  claim identical(@starts, old @starts) and identical(@links, old @links)
  claim every from: Int, to: Int {
    @can_open(from, to)
      == ((old self).can_open(from, to) or (targets.has(to) and any user in users { user == from }))
  }

  menu = @menus.size
  @on_menus.add_all(targets)
  @menus.push(targets)
  for user in users { @shown[user].push(menu) }
}

fn positions_by_node(entries: [Entry]) -> Map<Size, Size> {
  proved require entries.all_distinct(entry => entry.node)
  claim are_positions(result, entries)

  var positions = Map<Size, Size>()
  for position, entry in entries { positions[entry.node] = position }

  positions
}

fn look_up(nodes: [Size], positions: Map<Size, Size>, entries: [Entry]) -> BitSet {
  proved require are_positions(positions, entries)
  proved require every node in nodes { is_listed(entries, node) }
  claim every at: Int {
    result.has(at) == (0 <= at < entries.size and nodes.has(entries[at].node))
  }

  BitSet.of(nodes.map(node => positions.get(node) else panic("what an entry opens is an entry")))
}

// Returns the entries that `from` opens.
internal fn Routes.opened_by(self, from: Size) -> BitSet {
  proved require from < @count()
  claim every to: Int { result.has(to) == @can_open(from, to) }

  var opened = BitSet.of(@links[from]), followed = BitSet.new()
  @follow_menus(from, edit followed, edit opened)
  opened
}

// Says who has to load something that `users` need. That's each user that some route reaches
// without passing another, so this follows every route as far as its first user.
pub fn Routes.cover(self, users: BitSet) -> Coverage {
  claim @is_connected(result.lacking)
  claim every entry: Int {
    result.loaders.has(entry) == (@is_next(result.lacking, entry) and users.has(entry))
  }

  claim every entry: Int {
    result.lacking.has(entry) == (@is_next(result.lacking, entry) and not users.has(entry))
  }

  spec others = users.complement(@links.size)
  proof routes_go_on(self, others)

  var seen = copy @starts, queue = @starts.list()
  var followed = BitSet.new()  // These are menus.
  var offered = BitSet.new()   // What those open, until it's queued.
  var needs_menus = true

  // After the starts, an entry is queued at most once, so this many turns follow every route.
  turns = queue.size + @links.size + 1
  for done in 0..turns {
    invariant missing(seen, @count()) + queue.size < turns and done <= queue.size
    invariant is_queued(seen, queue)
    invariant every entry: Int {
      if @is_start(entry) { seen.has(entry) }
    }

    invariant every entry: Int {
      if seen.has(entry) or offered.has(entry) {
        0 <= entry < @count() and @has_route(others, entry)
      }
    }

    invariant @are_followed(followed, seen, offered)
    invariant needs_menus or is_within(@on_menus, seen)
    invariant every at in 0..done {
      every to: Int {
        if not users.has(queue[at]) and @can_open(queue[at], to) { seen.has(to) or offered.has(to) }
      }
    }

    // Queueing what's offered lets the search end as soon as it has seen every entry. That goes
    // over whole sets, so it isn't done on every turn.
    if done == queue.size or done % turns_between_queueings == first_queueing_turn {
      offered.remove_all(seen)
      enqueue(edit queue, edit seen, offered.list())
      if done == queue.size or seen.complement(@links.size).is_empty() { break }
      needs_menus = not seen.has_all(@on_menus)
    }

    from = queue[done]
    if users.has(from) { continue }
    enqueue(edit queue, edit seen, @links[from])
    if needs_menus { @follow_menus(from, edit followed, edit offered) }
  }

  prove every from: Int, to: Int {
    if seen.has(from) and not users.has(from) and @can_open(from, to) { seen.has(to) }
  }

  var loaders = copy seen
  loaders.retain_all(users)
  seen.remove_all(users)
  proof routes_stay_within(self, others, seen)
  Coverage { loaders, lacking: seen }
}

// Adds what an entry's menus open to `offered`, except for those that were followed before.
fn Routes.follow_menus(self, from: Size, edit followed: BitSet, edit offered: BitSet) {
  proved require from < @count()
  claim every at: Int {
    followed.has(at) == ((old followed).has(at) or has_link(@shown, from, at))
  }

  claim every to: Int {
    offered.has(to)
      == ((old offered).has(to) or any at, menu in @menus {
        followed.has(at) and not (old followed).has(at) and menu.has(to)
      })
  }

  for menu in @shown[from] {
    if followed.add(menu) { offered.add_all(@menus[menu]) }
  }
}

// Queues each of `targets` that hasn't been seen.
fn enqueue(edit queue: List<Size>, edit seen: BitSet, targets: [Size]) {
  proved require is_queued(seen, queue)
  claim is_queued(seen, queue)
    and queue.size >= old queue.size
    and queue[..old queue.size] == old queue
  claim every entry: Int {
    seen.has(entry) == ((old seen).has(entry) or any target in targets { target == entry })
  }

  claim every count: Size {
    if every target in targets { target < count } {
      missing(seen, count) + queue.size <= missing(old seen, count) + old queue.size
    }
  }

  for target in targets {
    spec before = seen
    if seen.add(target) { queue.push(target) }
    prove every count: Size {
      if target < count {
        missing(seen, count) + (if before.has(target) { 0 } else { 1 }) <= missing(before, count)
      }
    } by {
      fewer_are_missing(before, seen, count)
    }
  }
}
