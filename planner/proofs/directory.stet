// What a directory knows of each group, and why its estimates are never too high.

part of directory

import ../charging

spec fn no_group() -> Group? { none }

spec fn Outline.is_of(self, group: Group, entry_count: Int) -> Bool {
  @size == group.size
    and @loaders == group.loads.size
    and @holders >= missing(group.lacking, entry_count)
}

spec fn Directory.describes(self, at: Int, group: Group) -> Bool {
  0 <= at < @outlines.size
    and @live.has(at)
    and is_chargeable(group, @had.size)
    and @outlines[at].is_of(group, @had.size)
    and (every entry, set in @had { @common.has(at) or group.lacking.has(entry) or set.has(at) })
    and (every entry, set in @loaded {
      if set.has(at) { group.is_loaded_by(entry) }
    })
    and every tier in @tiers {
      if tier.slots.has(at) { group.size >= tier.least }
    }
}

spec fn Directory.is_blank(self, at: Int) -> Bool {
  not @live.has(at)
    and (every set in @loaded { not set.has(at) })
    and every tier in @tiers { not tier.slots.has(at) }
}

spec fn is_removed(set: BitSet, before: BitSet, entry: Int, loads: [Load], slot: Size) -> Bool {
  every n: Int {
    set.has(n) == (before.has(n) and not (n == slot and any load in loads { load.entry == entry }))
  }
}

proof fn missing_are_listed(set: BitSet, listed: [Size], count: Size) {
  require rules.is_ascending(listed), every n in listed { n < count }
  require every n in 0..count {
    set.has(n) or any each in listed { each == n }
  }

  decreases count
  claim missing(set, count) <= listed.size

  if count > 0 {
    is_last = listed.size > 0 and listed[listed.size - 1] == count - 1
    missing_are_listed(set, if is_last { listed[..listed.size - 1] } else { listed }, count - 1)
  }
}

proof fn helpers_share_an_entry(directory: Directory, group: Group) {
  require is_chargeable(group, directory.entry_count())
  claim every at, slot in directory.slots {
    if slot is some(other) and helps(group, other) {
      directory.common.has(at)
        or any entry, set in directory.had { not group.lacking.has(entry) and set.has(at) }
    }
  }
}

// How many of the entries with these loads would pay nothing for `guest`.
spec fn count_spared(loads: [Load], guest: Group) -> Int {
  loads.count(load => not guest.lacking.has(load.entry))
}

spec fn are_overlaps(
  overlaps: [u8],
  directory: Directory,
  loads: [Load],
  candidates: BitSet,
) -> Bool {
  overlaps.size == directory.slots.size and every at, slot in directory.slots {
    if slot is some(other) and candidates.has(at) and not directory.common.has(at) {
      overlaps[at] >= count_spared(loads, other)
    }
  }
}

proof fn charge_is_by_payer(loads: [Load], guest: Group) {
  claim charge_for(loads, guest) == (loads.size - count_spared(loads, guest)) * guest.size

  if loads.size > 0 { charge_is_by_payer(loads[..loads.size - 1], guest) }
}

// A loader of `b` that has `a` is either a loader of `a` that has `b`, or is certain to have `a`.
proof fn spared_are_shared(
  a: Group,
  a_loads: [Load],
  b: Group,
  b_loads: [Load],
  entry_count: Size,
) {
  require are_holders(a_loads, a, entry_count), are_holders(b_loads, b, entry_count)
  decreases entry_count
  claim count_spared(b_loads, a)
    <= count_spared(a_loads, b) + missing(a.lacking, entry_count) - a_loads.size

  if entry_count > 0 {
    last = entry_count - 1
    a_count = if a_loads.size > 0 and a_loads[a_loads.size - 1].entry == last {
      a_loads.size - 1
    } else {
      a_loads.size
    }

    b_count = if b_loads.size > 0 and b_loads[b_loads.size - 1].entry == last {
      b_loads.size - 1
    } else {
      b_loads.size
    }

    spared_are_shared(a, a_loads[..a_count], b, b_loads[..b_count], last)
  }
}

proof fn charge_is_at_least(a: Group, b: Group, entry_count: Size, a_spared: Int, b_spared: Int) {
  require is_chargeable(a, entry_count), is_chargeable(b, entry_count)
  require a_spared >= min(count_spared(a.loads, b), missing(b.lacking, entry_count))
  require b_spared >= a_spared + missing(a.lacking, entry_count) - a.loads.size
  claim max(a.loads.size - a_spared, 0) * b.size + max(b.loads.size - b_spared, 0) * a.size
    <= total_charge(a, b)

  // The bound holds for each group's loaders, in the same way.
  spared_are_shared(a, a.loads, b, b.loads, entry_count)
  spared_are_shared(b, b.loads, a, a.loads, entry_count)
  charge_is_by_payer(a.loads, b)
  charge_is_by_payer(b.loads, a)  // A total charge has both halves.
}
