// Finds the few groups that are worth judging as partners for another, and estimates their charges.
// Here an entry is a position in the list of entries, and a slot is a position in the merger's list
// of groups.
//
// Judging a partner reads it from far away in memory. The sets here have a bit for each slot, so
// they rule out thousands in that time.

part proofs/directory

import bitset { BitSet }
import ./charging {
  are_holders, can_carry, can_merge, charge_for, helps, is_chargeable, total_charge,
}
import ./grouping { Group, Load, are_in_order }
import ./network { missing }
import ./rules
import ./sets { add_to_each, is_below }

// An overlap is counted in a u8, and may be as large as the number of loaders. So this can't be
// raised without widening that type.
const most_counted_loaders = Int(u8.max_value())

// The other thresholds only affect speed.

// The groups are sorted by size into at most this many tiers.
const most_tiers = 64

// Listing a group under an entry takes about as long as judging it on this many turns.
const turns_per_listing = 4

// `sharing_an_entry` counts what it has found each time that it has added this many entries' sets.
// Once that's more than one slot in `dense_one_in`, too few would be ruled out to go on.
const entries_between_counts = 64
const dense_one_in = 2

// `too_large_for` looks at this many of a group's loaders, taking those with the least room.
const poorest_loader_count = 16

// `remove_unable_hosts` removes entries' sets in batches that double from this size. Removing a set
// takes about as long as judging `partners_per_removal` partners.
const first_batch_size = 8
const partners_per_removal = 8

// Overlaps are only worth counting with more than this many candidates for each loader.
const least_candidates_per_loader = 4

// They aren't worth counting if more loaders than this seem to have the average candidate.
const most_mean_overlap = 16

pub type Directory {
  pub readonly slots: ProofOnly<List<Group?>>,
  live: BitSet,  // The slots that aren't gaps.
  loaded: List<BitSet>,  // The groups that each entry loads.
  had: List<BitSet>,  // Those, and the ones that it's certain to have. It may leave out `common`.
  common: BitSet,  // The groups that more than `most_certain` entries are certain to have.
  most_certain: Int,
  tiers: List<Tier>,  // In order of size.
  outlines: List<Outline>,
}
  claim @loaded.size == @had.size and @outlines.size == @slots.size and is_below(@live, @slots.size)
  claim every at, slot in @slots {
    if slot is some(group) { @describes(at, group) } else { @is_blank(at) }
  }

// The groups that are no smaller than `least`.
data Tier { least: Int, slots: BitSet }

// A group's size, how many entries load it, and at most how many load it or are certain to have it.
data Outline { size: Int, loaders: Size, holders: Size }

pub spec fn Directory.entry_count(self) -> Int { @had.size }

// `turn_count` is how many groups will look for a partner.
internal fn Directory.new(slots: [Group?], entry_count: Size, turn_count: Size) -> Directory {
  proved require entry_count <= Size.max_items(),
    every slot in slots {
      if slot is some(group) { is_chargeable(group, entry_count) }
    }

  claim identical(result.slots, slots) and result.entry_count() == entry_count

  sizes = slots.filter_map(slot => slot?.size).sorted()
  var tiers = List<Tier>()
  for at in 0..sizes.size by 1 + sizes.size / most_tiers {
    invariant every tier in tiers {
      every n: Int { not tier.slots.has(n) }
    }

    tiers.push(Tier { least: sizes[at], slots: BitSet.new() })
  }

  nothing = List.filled(entry_count, BitSet.new())
  var directory = Directory {
    slots: proof_only(slots.map(_ => no_group())),
    live: BitSet.new(),
    loaded: nothing,
    had: nothing,
    common: BitSet.new(),
    // Listing a group under more entries would take longer than judging it on every turn.
    most_certain: turn_count / turns_per_listing,
    tiers,
    outlines: List.filled(slots.size, Outline { size: 0, loaders: 0, holders: 0 }),
  }

  for at, slot in slots {
    invariant directory.slots.size == slots.size and directory.entry_count() == entry_count
    invariant every place, listed in directory.slots {
      if place < at { identical(listed, slots[place]) } else { listed is none }
    }

    if slot is some(group) { directory.add(at, group) }
  }

  directory
}

internal fn Directory.add(edit self, at: Size, group: Group) {
  proved require at < @slots.size, @slots[at] is none, is_chargeable(group, @entry_count())
  claim identical(@slots, (old @slots).with_item_at(at, some(group)))
  claim @entry_count() == (old self).entry_count()

  holders = group.lacking.complement(@had.size)
  var most_holders = @had.size
  if holders.count() - group.loads.size > @most_certain {
    @common.add(at)
  } else {
    add_to_each(edit @had, holders, at)
    listed = holders.list()
    proof missing_are_listed(group.lacking, listed, @had.size)
    most_holders = listed.size
  }

  add_to_each(edit @loaded, BitSet.of(group.loads.map(load => load.entry)), at)
  add_to_tiers(edit @tiers, at, group.size)
  @outlines[at] = Outline { size: group.size, loaders: group.loads.size, holders: most_holders }
  @live.add(at)
  @slots = proof_only(@slots.with_item_at(at, some(group)))
}

// `had` and `common` keep the slot, since it's harmless for them to have too many.
internal fn Directory.remove(edit self, at: Size, group: Group) {
  proved require at < @slots.size, @slots[at] is some(listed) and identical(listed, group)
  claim identical(@slots, (old @slots).with_item_at(at, no_group()))
  claim @entry_count() == (old self).entry_count()

  remove_from_loaders(edit @loaded, group.loads, at)
  remove_from_tiers(edit @tiers, at)
  @live.remove(at)
  @slots = proof_only(@slots.with_item_at(at, no_group()))
}

fn add_to_tiers(edit tiers: [Tier], slot: Size, size: Int) {
  claim every at, tier in tiers {
    tier.least == (old tiers)[at].least and every n: Int {
      tier.slots.has(n) == ((old tiers)[at].slots.has(n) or (n == slot and size >= tier.least))
    }
  }

  for edit tier in tiers {
    if size >= tier.least { tier.slots.add(slot) }
  }
}

fn remove_from_tiers(edit tiers: [Tier], slot: Size) {
  claim every at, tier in tiers {
    tier.least == (old tiers)[at].least and every n: Int {
      tier.slots.has(n) == ((old tiers)[at].slots.has(n) and n != slot)
    }
  }

  for edit tier in tiers { tier.slots.remove(slot) }
}

fn remove_from_loaders(edit sets: [BitSet], loads: [Load], slot: Size) {
  proved require every load in loads { load.entry < sets.size }
  claim every entry, set in sets { is_removed(set, (old sets)[entry], entry, loads, slot) }

  for load in loads { sets[load.entry].remove(slot) }
}

// Returns slots that include every partner that helps `group`, and that the entries have room for.
internal fn Directory.candidates(self, group: Group, room: [Int]) -> BitSet {
  proved require room.size == @entry_count(), is_chargeable(group, room.size)
  claim every at: Int {
    if result.has(at) { 0 <= at < @slots.size and @slots[at] is not none }
  }

  claim every at, slot in @slots {
    if slot is some(other) and can_merge(group, other, room) { result.has(at) }
  }

  var found = @sharing_an_entry(group)
  found.retain_all(@live)
  found.remove_all(@too_large_for(group, room))
  @remove_unable_hosts(edit found, group, room)
  found
}

// Returns slots that include each group that some entry has along with this one.
fn Directory.sharing_an_entry(self, group: Group) -> BitSet {
  proved require is_chargeable(group, @entry_count())
  claim every at, slot in @slots {
    if slot is some(other) and helps(group, other) { result.has(at) }
  }

  var found = copy @common, since_count = 0
  holders = group.lacking.complement(@had.size)
  for entry in holders.iter() {
    invariant every at: Int {
      if @common.has(at) { found.has(at) }
    }

    invariant every done, set in @had {
      every at: Int {
        if holders.has(done) and not _rest.has(done) and set.has(at) { found.has(at) }
      }
    }

    found.add_all(@had[entry])
    since_count = (since_count + 1) % entries_between_counts
    if since_count == 0 and found.count() > @outlines.size / dense_one_in { return @live }
  }

  proof helpers_share_an_entry(self, group)
  found
}

// Returns groups that a loader of `host` would be charged for, and has no room for.
fn Directory.too_large_for(self, host: Group, room: [Int]) -> BitSet {
  proved require room.size == @entry_count(), is_chargeable(host, room.size)
  claim every at, slot in @slots {
    if slot is some(guest) and result.has(at) { not can_carry(host, guest, room) }
  }

  var loads = copy host.loads, found = BitSet.new()
  loads.sort_by_int(load => room[load.entry])
  for load in loads.first_items(poorest_loader_count) {
    invariant every at, slot in @slots {
      if slot is some(guest) and found.has(at) and not @common.has(at) {
        not can_carry(host, guest, room)
      }
    }

    tier = @tiers.first_where(tier => tier.least > room[load.entry]) else break
    var lacked = copy tier.slots
    lacked.remove_all(@had[load.entry])
    found.add_all(lacked)
  }

  found.remove_all(@common)
  found
}

// Removes groups with a loader that would be charged for `guest`, if that's barred or the loader
// has no room. It stops once that has taken about as long as judging those that are left would.
fn Directory.remove_unable_hosts(self, edit found: BitSet, guest: Group, room: [Int]) {
  proved require room.size == @entry_count()
  claim every at: Int {
    if found.has(at) { (old found).has(at) }
  }

  claim every at, slot in @slots {
    if slot is some(host) and (old found).has(at) and can_carry(host, guest, room) { found.has(at) }
  }

  var removed = 0, batch_end = 0
  for entry, left in room {
    if not guest.lacking.has(entry) or (guest.size <= left and not guest.is_eager) { continue }
    if removed == batch_end {
      batch_end = 2 * removed + first_batch_size
      if found.count() <= partners_per_removal * batch_end { return }
    }

    found.remove_all(@loaded[entry])
    removed += 1
  }
}

// What's known of one group's merges, without reading its partners.
pub type Estimates {
  pub readonly directory: read Directory,
  pub readonly at: Size,
  pub readonly candidates: read BitSet,
  // For each candidate, how many of the group's loaders may have it. It's empty if they weren't
  // counted.
  overlaps: List<u8>,
}
  claim @at < @directory.slots.size
    and @directory.slots[@at] is some(group)
    and (@overlaps.size == 0 or are_overlaps(@overlaps, @directory, group.loads, @candidates))

internal fn Estimates.new(
  directory: Directory,
  at: Size,
  group: Group,
  candidates: BitSet,
) -> Estimates {
  proved require at < directory.slots.size,
    directory.slots[at] is some(listed) and identical(listed, group)
  proved require is_below(candidates, directory.slots.size)
  claim identical(result.directory, directory)
    and result.at == at
    and identical(result.candidates, candidates)

  Estimates { directory, at, candidates, overlaps: directory.overlaps(group.loads, candidates) }
}

// Whether counting the overlaps is likely to save more time than it takes.
fn Directory.are_overlaps_worthwhile(self, loads: [Load], candidates: BitSet) -> Bool {
  proved require every load in loads { load.entry < @had.size }

  count = candidates.count()
  if count <= least_candidates_per_loader * loads.size { return false }
  if loads.size <= most_mean_overlap { return true }

  // The first loader is taken to have as many of the candidates as each of the others does.
  @had[loads[0].entry].count_shared(candidates) <= count * most_mean_overlap / loads.size
}

// Returns an empty list if the overlaps can't be counted, or aren't worth it.
fn Directory.overlaps(self, loads: [Load], candidates: BitSet) -> List<u8> {
  proved require is_below(candidates, @slots.size), every load in loads { load.entry < @had.size }
  claim result.size == 0 or are_overlaps(result, self, loads, candidates)

  if loads.size > most_counted_loaders { return [] }
  if not @are_overlaps_worthwhile(loads, candidates) { return [] }

  var overlaps = List.filled(@outlines.size, u8(0))
  for at, load in loads {
    invariant every overlap in overlaps { overlap <= at }

    var had = copy @had[load.entry]
    had.retain_all(candidates)
    count_each(edit overlaps, had)
  }

  overlaps
}

fn count_each(edit counts: [u8], places: BitSet) {
  proved require is_below(places, counts.size),
    every count in counts { count < most_counted_loaders }
  claim every at, count in counts {
    count == (old counts)[at] + if places.has(at) { 1 } else { 0 }
  }

  for place in places.iter() {
    invariant every at, count in counts {
      count == (old counts)[at] + if places.has(at) and not _rest.has(at) { 1 } else { 0 }
    }

    counts[place] += 1
  }
}

// Returns no more than the total charge of a merge with this candidate.
internal inline fn Estimates.least_charge(self, other_at: Size) -> i128 {
  proved require @candidates.has(other_at),
    other_at < @directory.slots.size,
    @directory.slots[other_at] is not none
  claim if @directory.slots[@at] is some(group) and @directory.slots[other_at] is some(other) {
    result <= total_charge(group, other)
  }

  own = @directory.outlines[@at]
  its = @directory.outlines[other_at]

  // At most this many of the group's loaders have the other already, and so pay nothing.
  spared = if @overlaps.is_empty() or @directory.common.has(other_at) {
    min(own.loaders, its.holders)
  } else {
    Int(@overlaps[other_at])
  }

  // Any more of the other's loaders that are spared have to be certain of the group.
  its_spared = spared + own.holders - own.loaders
  proof if @directory.slots[@at] is some(group) and @directory.slots[other_at] is some(other) {
    charge_is_at_least(group, other, @directory.entry_count(), spared, its_spared)
  }

  i128(max(own.loaders - spared, 0)) * its.size + i128(max(its.loaders - its_spared, 0)) * own.size
}

// Returns the other candidate with the least estimate, or none if there's no other.
internal fn Estimates.likeliest(self) -> Size? {
  proved require every at: Int {
    if @candidates.has(at) {
      0 <= at < @directory.slots.size and @directory.slots[at] is not none
    }
  }

  claim if result is some(at) { @candidates.has(at) }

  var likeliest: (Size, i128)? = none
  for other_at in @candidates.iter() {
    estimate = @least_charge(other_at)
    if likeliest is some((_, least)) and least <= estimate { continue }
    if other_at != @at { likeliest = (other_at, estimate) }
  }

  likeliest.map(((at, _)) => at)
}
