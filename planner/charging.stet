// Judges a merge of two groups: whether it helps, whether it's barred, and what the entries would
// be charged for it. README.md defines those words, and room.stet says what `room` is.

import ./grouping { Group, Load, are_in_order }

// Past this many loaders, comparing two sets of entries is quicker than going over each loader.
const many_loaders = 64

// Whether some entry loads one group and has the other, so that a merge shortens its load list.
pub spec fn helps(a: Group, b: Group) -> Bool { a.has_loader_with(b) or b.has_loader_with(a) }

// Whether each entry that loads `host`, and might not have `guest`, has room for all of `guest`.
// There mustn't be any such entry if `guest` is eager.
pub spec fn can_carry(host: Group, guest: Group, room: [Int]) -> Bool {
  not host.is_barred_from(guest) and every load in host.loads {
    if guest.lacking.has(load.entry) { load.entry < room.size and guest.size <= room[load.entry] }
  }
}

// Whether a merge helps, isn't barred, and has a charge that every entry has room for.
pub spec fn can_merge(a: Group, b: Group, room: [Int]) -> Bool {
  helps(a, b) and can_carry(a, b, room) and can_carry(b, a, room)
}

// What the entries with these loads would be charged together for `guest`.
pub spec fn charge_for(loads: [Load], guest: Group) -> Int {
  loads.sum(load => if guest.lacking.has(load.entry) { guest.size } else { 0 })
}

// What the loaders of each group would be charged for the other.
pub spec fn total_charge(a: Group, b: Group) -> Int {
  charge_for(a.loads, b) + charge_for(b.loads, a)
}

// All that working out a charge has to know of a group.
pub spec fn is_chargeable(group: Group, entry_count: Int) -> Bool {
  group.size >= 0 and are_holders(group.loads, group, entry_count)
}

// Whether these loads are in order, and are of entries that have the group.
pub spec fn are_holders(loads: [Load], group: Group, entry_count: Int) -> Bool {
  are_in_order(loads) and every load in loads {
    load.entry < entry_count and not group.lacking.has(load.entry)
  }
}

internal fn is_helpful(a: Group, b: Group) -> Bool {
  claim result == helps(a, b)

  a.loads.any(load => not b.lacking.has(load.entry))
    or b.loads.any(load => not a.lacking.has(load.entry))
}

// Returns a merge's total charge. That's none if the merge is barred, some entry has no room for
// its charge, or the total is over `limit`.
internal inline fn total_charge_within(a: Group, b: Group, room: [Int], limit: i128) -> i128? {
  proved require limit >= 0, is_chargeable(a, room.size), is_chargeable(b, room.size)
  claim (result is not none)
    == (can_carry(a, b, room) and can_carry(b, a, room) and total_charge(a, b) <= limit)
  claim if result is some(total) { 0 <= total == total_charge(a, b) }

  for_a = try charge_within(a, b, room, limit)
  for_b = try charge_within(b, a, room, limit - for_a)
  for_a + for_b
}

// The same, for just what the loaders of `host` are charged. The limit ends most calls after an
// entry or two.
inline fn charge_within(host: Group, guest: Group, room: [Int], limit: i128) -> i128? {
  proved require limit >= 0, guest.size >= 0, every load in host.loads { load.entry < room.size }
  proved require every load in host.loads { not host.lacking.has(load.entry) }
  claim (result is not none)
    == (can_carry(host, guest, room) and charge_for(host.loads, guest) <= limit)
  claim if result is some(total) { total == charge_for(host.loads, guest) }

  // Nobody is charged for a guest that's wherever the host is.
  if host.loads.size > many_loaders and host.lacking.has_all(guest.lacking) { return 0 }

  var total = i128(0)
  for load in host.loads {
    if not guest.lacking.has(load.entry) { continue }
    if guest.is_eager { return none }
    total += guest.size
    if total > limit or room[load.entry] < guest.size { return none }
  }

  total
}
