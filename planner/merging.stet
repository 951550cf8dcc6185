// Merges undersized groups into others, where that shortens a load list and nothing blocks it.

part proofs/merging, proofs/twins

import ./charging { can_carry, can_merge, charge_for, helps, is_chargeable, total_charge }
import ./directory { Directory }
import ./grouping { Group, Load, are_groups, are_in_order, extra_in, have_own_loaders }
import ./network { Weight }
import ./partners { best_partner, group_in, is_as_good, is_best }
import ./room { give_back, use_up }
import ./routes { Routes, routes_stay_within }
import ./rules { occurrences }
import ./survey { Survey }

type Merger {
  survey: read Survey,
  min_size: Int,
  allowances: ProofOnly<List<Weight>>,
  groups: List<Group?>,  // A group that's been merged into another leaves a gap.
  room: List<Int>,       // How much more extra weight each entry may take.
}
  claim are_slots(@groups, @survey)
  claim is_room(@room, @groups, @allowances) and @room.size == @survey.entries.size
  claim large_have_own_loaders(@groups, @min_size)

pub spec fn total_extra(groups: [Group], entry: Int) -> Int {
  groups.sum(group => extra_in(group.loads, entry))
}

// Whether some entry that loads `host` would be charged for `guest`, and either that's eager, which
// bars the merge, or it would take the entry over its allowance.
pub spec fn is_blocked(groups: [Group], allowances: [Weight], host: Group, guest: Group) -> Bool {
  any entry, allowance in allowances {
    host.would_pay(entry, guest)
      and (guest.is_eager or total_extra(groups, entry) + guest.size > allowance)
  }
}

// Whether each merge that would help an undersized group is blocked.
pub spec fn are_settled(groups: [Group], min_size: Int, allowances: [Weight]) -> Bool {
  every a, small in groups {
    every b, other in groups {
      if a != b and small.size < min_size and helps(small, other) {
        is_blocked(groups, allowances, small, other) or is_blocked(groups, allowances, other, small)
      }
    }
  }
}

pub spec fn are_merged(groups: [Group], min_size: Int, allowances: [Weight]) -> Bool {
  have_own_loaders(groups)
    and are_settled(groups, min_size, allowances)
    and every entry, allowance in allowances { total_extra(groups, entry) <= allowance }
}

// The groups that come in have no extra weight. Those that come out may still be undersized, if
// each merge that helps is blocked.
internal fn merge_undersized(
  take groups: List<Group>,
  survey: Survey,
  min_size: Int,
  allowances: [Weight],
) -> List<Group> {
  proved require are_groups(groups, survey), allowances.size == survey.entries.size
  proved require have_own_loaders(groups), every group in groups { group.wastes_nothing() }
  claim are_groups(result, survey) and are_merged(result, min_size, allowances)

  var merger = Merger(groups, survey, min_size, allowances)

  // A merge can make way for one that was refused, so this goes on until a round makes none.
  loop {
    count = merger.groups.size
    merger.run_round()
    merger.close_gaps()
    if merger.groups.size >= count { break }
  }

  merged = merger.groups.filter_map(slot => slot)
  proof slots_are_groups(merger.groups, merged, survey)
  proof stuck_groups_are_settled(merger, merged)
  merged
}

fn Merger.new(
  take groups: List<Group>,
  survey: Survey,
  min_size: Int,
  allowances: [Weight],
) -> Merger {
  proved require are_groups(groups, survey), allowances.size == survey.entries.size
  proved require have_own_loaders(groups), every group in groups { group.wastes_nothing() }
  claim identical(result.survey, survey)
    and result.min_size == min_size
    and result.allowances == allowances
  claim are_held(groups, result.groups)

  slots = groups.map(group => some(group))
  proof slots_are_groups(slots, groups, survey)

  Merger {
    survey,
    min_size,
    allowances: proof_only(allowances),
    groups: slots,
    room: allowances.map(allowance => Int(allowance)),
  }
}

fn Merger.close_gaps(edit self) {
  claim has_no_gaps(@groups)
  claim if has_no_gaps(old @groups) {
    identical(self, old self)
  } else {
    @groups.size < old @groups.size
  }

  @groups.retain(slot => slot is not none)
}

// Gives each undersized group a turn to merge, smallest first.
fn Merger.run_round(edit self) {
  proved require has_no_gaps(@groups)
  claim @groups.size == old @groups.size
  claim if has_no_gaps(@groups) {
    every at in 0..@groups.size { @is_stuck(at) }
  }

  turn_count = @groups.count(slot => slot is some(group) and group.size < @min_size)
  if turn_count == 0 { return }

  var directory = Directory(@groups, @room.size, turn_count)
  turns = @smallest_first()
  for turn, at in turns {
    invariant if has_no_gaps(@groups) {
      every done in 0..turn { @is_stuck(turns[done]) }
    }

    invariant every later in turn..turns.size { @groups[turns[later]] is not none }

    if group_in(@groups, at).size < @min_size
        and best_partner(@groups, @room, at, directory) is some(partner) {
      directory.remove(at, group_in(@groups, at))
      directory.remove(partner, group_in(@groups, partner))
      @merge(at, partner)
      proof slots_are_chargeable(@groups, @survey)
      directory.add(partner, group_in(@groups, partner))
    }
  }
}

fn Merger.smallest_first(self) -> List<Int> {
  proved require has_no_gaps(@groups)
  claim result.size == @groups.size and result.all_distinct(at => at)
  claim every at in result { 0 <= at < @groups.size }
  claim every at in 0..@groups.size { result.has(at) }

  sizes = List.filled_by(@groups.size, at => group_in(@groups, at).size)
  var turns = List.filled_by(@groups.size, at => at)
  turns.sort_by(at => sizes[at])
  turns
}

fn Merger.merge(edit self, from: Int, into: Int) {
  proved require is_best(@groups, @room, from, into)
  proved require @groups[from] is some(group) and group.size < @min_size
  claim @groups.size == old @groups.size and @groups[from] is none and @groups[into] is not none
  claim every at in 0..@groups.size {
    at == from or at == into or identical(@groups[at], old @groups[at])
  }

  // Rule 7. No load list gets longer, and some gets shorter.
  claim every entry: Int { load_count(@groups, entry) <= load_count(old @groups, entry) }
  claim any entry: Int { load_count(@groups, entry) < load_count(old @groups, entry) }

  spec before = self
  small = @groups[from].take() else panic("a group merges once")
  partner = @groups[into].take() else panic("a partner isn't a gap")
  spec rest = @groups
  proof slots_are_not_negative(rest, @survey)
  proof extras_are_not_negative(small, @survey)
  proof extras_are_not_negative(partner, @survey)
  prove every entry, left in @room {
    left + extra_in(small.loads, entry) + extra_in(partner.loads, entry) + slot_extra(rest, entry)
      == @allowances[entry]
  }

  give_back(edit @room, small.loads)
  give_back(edit @room, partner.loads)

  prove every entry: Int {
    if small.would_pay(entry, partner) { entry < @room.size and partner.size <= old @room[entry] }
  }

  prove every entry: Int {
    if partner.would_pay(entry, small) { entry < @room.size and small.size <= old @room[entry] }
  }

  prove every entry: Int {
    not (small.would_pay(entry, partner) and partner.would_pay(entry, small))
  }

  spec host = partner
  merged = partner.joined(small, @survey)
  proof merged_group_has_no_large_twin(before, from, into, merged)
  proof helpful_join_saves_a_load(merged, host, small, @survey.routes)
  prove every entry: Int {
    load_count(before.groups, entry)
      == load_count(rest, entry) + times_loaded(small, entry) + times_loaded(host, entry)
  }

  use_up(edit @room, merged.loads)
  @groups[into] = merged
}
