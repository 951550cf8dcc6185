// Keeps track of each entry's room, which is how much more extra weight its allowance lets it take.
// `room` has an item for each position in the list of entries.

import ./grouping { Load, extra_in }

// Frees the room that the extra weight of these loads took.
internal fn give_back(edit room: [Int], loads: [Load]) {
  proved require every load in loads { load.entry < room.size and load.extra >= 0 }
  proved require every entry, left in room { left + extra_in(loads, entry) <= Int.max_value() }

  claim every entry, left in room { left == (old room)[entry] + extra_in(loads, entry) }

  for load in loads { room[load.entry] += load.extra }
}

// Takes room for the extra weight of these loads, which may be less than the merge's charge.
internal fn use_up(edit room: [Int], loads: [Load]) {
  proved require every load in loads { load.entry < room.size and load.extra >= 0 }
  proved require every entry, left in room { extra_in(loads, entry) <= left }
  claim every entry, left in room { left == (old room)[entry] - extra_in(loads, entry) }

  for load in loads { room[load.entry] -= load.extra }
}
