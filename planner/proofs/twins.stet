// Why merging never leaves twins, which are two groups that the same entries load.
//
// An undersized twin is merged in the end, since that helps its loaders and costs nothing. Two
// large twins never arise: if a merge would make the twin of a large group, that group helps too,
// at no higher a charge than the partner. So a partner that's chosen over it is large, and was
// its twin already.

part of merging

import ../charging

spec fn large_have_own_loaders(slots: [Group?], min_size: Int) -> Bool {
  every a, slot in slots {
    every b, other_slot in slots {
      if a != b and slot is some(group) and other_slot is some(other) {
        group.size < min_size or other.size < min_size or not group.has_loaders_of(other)
      }
    }
  }
}

// Whether the group here is large enough, or can merge with no other.
spec fn Merger.is_stuck(self, at: Int) -> Bool {
  0 <= at < @groups.size
    and @groups[at] is some(group)
    and (group.size >= @min_size or is_best(@groups, @room, at, none))
}

proof fn stuck_groups_are_settled(merger: Merger, groups: [Group]) {
  require are_held(groups, merger.groups), every at in 0..groups.size { merger.is_stuck(at) }
  claim are_settled(groups, merger.min_size, merger.allowances) and have_own_loaders(groups)

  held_sums_agree(merger.groups, groups)
  slots_have_loaders(merger.groups, merger.survey)
  prove every a in groups {
    every b in groups {
      if a.has_loaders_of(b) { helps(a, b) }
    }
  } by {
    prove a.is_loaded_by(a.loads[0].entry)
  }

  prove every host in groups {
    every guest in groups {
      can_carry(host, guest, merger.room) or is_blocked(groups, merger.allowances, host, guest)
    }
  }
}

proof fn merged_group_has_no_large_twin(merger: Merger, from: Int, into: Int, merged: Group) {
  require is_best(merger.groups, merger.room, from, into)
  require merger.groups[from] is some(small)
    and merger.groups[into] is some(partner)
    and small.size < merger.min_size
    and merged.is_join_of(partner, small, merger.survey.routes)
  claim every at, slot in merger.groups {
    if at != from and at != into and slot is some(twin) and twin.size >= merger.min_size {
      not merged.has_loaders_of(twin)
    }
  } by {
    if merger.groups[from] is some(small)
        and merger.groups[into] is some(partner)
        and slot is some(twin)
        and merged.has_loaders_of(twin) {
      routes = merger.survey.routes
      slots_have_loaders(merger.groups, merger.survey)
      twin_of_join_is_cheap(small, partner, merged, twin, routes, merger.room)

      // It could have merged with the twin, and yet the partner was chosen.
      prove is_as_good(small, partner, twin)

      // So the partner is large, and costs the small group's loaders nothing.
      prove charge_for(small.loads, partner) == 0 and partner.size >= merger.min_size
      free_partner_keeps_its_loaders(small, partner, merged, routes)

      // That makes two large twins before the merge, which can't be.
      prove partner.has_loaders_of(twin)
    }
  }
}

proof fn twin_of_join_is_cheap(
  small: Group,
  partner: Group,
  merged: Group,
  twin: Group,
  routes: Routes,
  room: [Int],
) {
  require small.is_routed(routes),
    partner.is_routed(routes),
    twin.is_routed(routes),
    small.size >= 0,
    small.loads.size > 0
  require merged.is_join_of(partner, small, routes), merged.has_loaders_of(twin)
  require can_carry(partner, small, room)
  claim can_merge(small, twin, room)
    and total_charge(small, twin) <= charge_for(partner.loads, small)

  grouping.same_loaders_mean_same_lacking(merged, twin, routes)
  prove every load in small.loads { not twin.lacking.has(load.entry) } by {
    prove small.is_loaded_by(load.entry)
  }

  prove not twin.lacking.has(small.loads[0].entry)
  fewer_payers_pay_less(twin.loads, partner.loads, small)
}

proof fn fewer_payers_pay_less(fewer: [Load], more: [Load], guest: Group) {
  require are_in_order(fewer), are_in_order(more), guest.size >= 0
  require every load in fewer {
    if guest.lacking.has(load.entry) {
      any other in more { other.entry == load.entry }
    }
  }

  decreases fewer.size + more.size
  claim charge_for(fewer, guest) <= charge_for(more, guest)

  if fewer.size > 0 {
    last = fewer[fewer.size - 1]
    if not guest.lacking.has(last.entry) {
      fewer_payers_pay_less(fewer[..fewer.size - 1], more, guest)
    } else if more[more.size - 1].entry == last.entry {
      fewer_payers_pay_less(fewer[..fewer.size - 1], more[..more.size - 1], guest)
    } else {
      fewer_payers_pay_less(fewer, more[..more.size - 1], guest)
    }
  }
}

proof fn free_partner_keeps_its_loaders(
  small: Group,
  partner: Group,
  merged: Group,
  routes: Routes,
) {
  require partner.is_routed(routes), merged.is_join_of(partner, small, routes)
  require charge_for(small.loads, partner) == 0, partner.size > 0
  claim merged.has_loaders_of(partner)

  routes_stay_within(routes, partner.lacking, merged.lacking)
}
