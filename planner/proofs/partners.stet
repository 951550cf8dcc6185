// What stays true as a search for a partner goes on.

part of partners

spec fn are_filled(slots: [Group?], candidates: BitSet) -> Bool {
  every at: Int {
    if candidates.has(at) { 0 <= at < slots.size and slots[at] is not none }
  }
}

spec fn Search.is_sound(self) -> Bool {
  @at < @slots.size
    and @slots[@at] is some(own)
    and identical(own, @group)
    and every slot in @slots {
      if slot is some(group) { is_chargeable(group, @room.size) }
    }
}

// Whether `best` is none, or tells truly of a merge that can be made.
spec fn Search.is_possible(self, best: Choice?) -> Bool {
  if best is some(choice) {
    choice.at < @slots.size
      and choice.at != @at
      and @slots[choice.at] is some(partner)
      and can_merge(@group, partner, @room)
      and 0 <= choice.charge == total_charge(@group, partner)
      and choice.size == partner.size
  }
}

// Whether the group at `other_at` is no better a partner than `best`.
spec fn Search.is_unbeaten(self, best: Choice?, other_at: Int) -> Bool {
  if 0 <= other_at < @slots.size
      and other_at != @at
      and @slots[other_at] is some(other)
      and can_merge(@group, other, @room) {
    best is some(choice)
      and (choice.charge < total_charge(@group, other)
        or (choice.charge == total_charge(@group, other) and choice.size >= other.size))
  }
}

proof fn charge_is_bounded(loads: [Load], guest: Group) {
  require guest.size >= 0
  claim 0 <= charge_for(loads, guest) <= loads.size * Int.max_value()
}
