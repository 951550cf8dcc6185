// What stays true of the groups as they merge, and the lemmas that show it.

part of merging

import ../charging

spec fn has_no_gaps(slots: [Group?]) -> Bool {
  every slot in slots { slot is not none }
}

spec fn slot_size(slots: [Group?]) -> Int {
  slots.sum(slot => if slot is some(group) { group.size } else { 0 })
}

spec fn slot_extra(slots: [Group?], entry: Int) -> Int {
  slots.sum(slot => if slot is some(group) { extra_in(group.loads, entry) } else { 0 })
}

spec fn slot_occurrences(slots: [Group?], node: Int) -> Int {
  slots.sum(slot => if slot is some(group) { occurrences(group.nodes, node) } else { 0 })
}

spec fn times_loaded(group: Group, entry: Int) -> Int {
  if group.is_loaded_by(entry) { 1 } else { 0 }
}

// The length of an entry's load list.
spec fn load_count(slots: [Group?], entry: Int) -> Int {
  slots.sum(slot => if slot is some(group) { times_loaded(group, entry) } else { 0 })
}

// This is `are_groups`, for a list with gaps.
spec fn are_slots(slots: [Group?], survey: Survey) -> Bool {
  (every slot in slots {
    if slot is some(group) { group.is_sound(survey) }
  })
    and slot_size(slots) <= Int.max_value()
    and every node in 0..survey.graph.sizes.size {
      slot_occurrences(slots, node) == if rules.is_used(survey.graph, node) { 1 } else { 0 }
    }
}

spec fn is_room(room: [Int], slots: [Group?], allowances: [Weight]) -> Bool {
  room.size == allowances.size and every entry, left in room {
    left >= 0 and left + slot_extra(slots, entry) == allowances[entry]
  }
}

spec fn are_held(groups: [Group], slots: [Group?]) -> Bool {
  groups.size == slots.size
    and every at, slot in slots { slot is some(group) and identical(group, groups[at]) }
}

proof fn slots_are_groups(slots: [Group?], groups: [Group], survey: Survey) {
  require has_no_gaps(slots),
    identical(groups, slots.filter_map(slot => slot)) or are_held(groups, slots)
  claim are_held(groups, slots)
  claim are_slots(slots, survey) == are_groups(groups, survey)
  claim every entry: Int { slot_extra(slots, entry) == total_extra(groups, entry) }

  held_sums_agree(slots, groups)
}

proof fn held_sums_agree(slots: [Group?], groups: [Group]) {
  require are_held(groups, slots)
  claim slot_size(slots) == groups.sum(group => group.size)
  claim every entry: Int { slot_extra(slots, entry) == total_extra(groups, entry) }
  claim every node: Int {
    slot_occurrences(slots, node) == groups.sum(group => occurrences(group.nodes, node))
  }

  if slots.size > 0 {
    held_sums_agree(slots[..slots.size - 1], groups[..slots.size - 1])
  }
}

proof fn slots_have_loaders(slots: [Group?], survey: Survey) {
  require are_slots(slots, survey)
  claim every slot in slots {
    if slot is some(group) { group.loads.size > 0 }
  } by {
    if slot is some(group) {
      prove occurrences(group.nodes, group.nodes[0]) > 0
      grouping.used_group_has_a_loader(group, survey)
    }
  }
}

proof fn extras_are_not_negative(group: Group, survey: Survey) {
  require group.is_sound(survey)
  claim every entry: Int { extra_in(group.loads, entry) >= 0 }
}

proof fn slots_are_not_negative(slots: [Group?], survey: Survey) {
  require every slot in slots {
    if slot is some(group) { group.is_sound(survey) }
  }

  claim slot_size(slots) >= 0
  claim every entry: Int { slot_extra(slots, entry) >= 0 }
}

proof fn slots_are_chargeable(slots: [Group?], survey: Survey) {
  require are_slots(slots, survey)
  claim every slot in slots {
    if slot is some(group) { is_chargeable(group, survey.entries.size) }
  }
}

proof fn helpful_join_saves_a_load(joined: Group, a: Group, b: Group, routes: Routes) {
  require a.is_routed(routes), b.is_routed(routes), joined.is_join_of(a, b, routes), helps(a, b)
  claim every entry: Int {
    times_loaded(joined, entry) <= times_loaded(a, entry) + times_loaded(b, entry)
  }

  claim any entry: Int {
    times_loaded(joined, entry) < times_loaded(a, entry) + times_loaded(b, entry)
  }
}
