// Merges undersized groups into others, where that shortens a load list and nothing blocks it.

part proofs/merging, proofs/twins

import ./charging {
  can_carry, can_merge, charge_for, helps, is_chargeable, is_helpful, total_charge,
  total_charge_within,
}
import ./directory { Directory, Estimates }
import ./grouping { Group, Load, are_groups, are_in_order, extra_in, have_own_loaders }
import ./network { Weight }
import ./room { give_back, use_up }
import ./routes { Routes, routes_stay_within }
import ./rules { occurrences }
import ./survey { Survey }

type Merger {
  survey: read Survey,
  min_size: Int,
  allowances: ProofOnly<List<Weight>>,
  groups: List<Group?>,  // A group that's been merged into another leaves a gap.
  room: List<Int>,       // How much more extra weight each entry may take.
}
  claim are_slots(@groups, @survey)
  claim is_room(@room, @groups, @allowances) and @room.size == @survey.entries.size
  claim large_have_own_loaders(@groups, @min_size)

pub spec fn total_extra(groups: [Group], entry: Int) -> Int {
  groups.sum(group => extra_in(group.loads, entry))
}

// Whether some entry that loads `host` would be charged for `guest`, and either that's eager, which
// bars the merge, or it would take the entry over its allowance.
pub spec fn is_blocked(groups: [Group], allowances: [Weight], host: Group, guest: Group) -> Bool {
  any entry, allowance in allowances {
    host.would_pay(entry, guest)
      and (guest.is_eager or total_extra(groups, entry) + guest.size > allowance)
  }
}

// Whether each merge that would help an undersized group is blocked.
pub spec fn are_settled(groups: [Group], min_size: Int, allowances: [Weight]) -> Bool {
  every a, small in groups {
    every b, other in groups {
      if a != b and small.size < min_size and helps(small, other) {
        is_blocked(groups, allowances, small, other) or is_blocked(groups, allowances, other, small)
      }
    }
  }
}

pub spec fn are_merged(groups: [Group], min_size: Int, allowances: [Weight]) -> Bool {
  have_own_loaders(groups)
    and are_settled(groups, min_size, allowances)
    and every entry, allowance in allowances { total_extra(groups, entry) <= allowance }
}

// The groups that come in have no extra weight. Those that come out may still be undersized, if
// each merge that helps is blocked.
internal fn merge_undersized(
  take groups: List<Group>,
  survey: Survey,
  min_size: Int,
  allowances: [Weight],
) -> List<Group> {
  proved require are_groups(groups, survey), allowances.size == survey.entries.size
  proved require have_own_loaders(groups), every group in groups { group.wastes_nothing() }
  claim are_groups(result, survey) and are_merged(result, min_size, allowances)

  var merger = Merger(groups, survey, min_size, allowances)

  // A merge can make way for one that was refused, so this goes on until a round makes none.
  loop {
    count = merger.groups.size
    merger.run_round()
    merger.close_gaps()
    if merger.groups.size >= count { break }
  }

  merged = merger.groups.filter_map(slot => slot)
  proof slots_are_groups(merger.groups, merged, survey)
  proof stuck_groups_are_settled(merger, merged)
  merged
}

fn Merger.new(
  take groups: List<Group>,
  survey: Survey,
  min_size: Int,
  allowances: [Weight],
) -> Merger {
  proved require are_groups(groups, survey), allowances.size == survey.entries.size
  proved require have_own_loaders(groups), every group in groups { group.wastes_nothing() }
  claim identical(result.survey, survey)
    and result.min_size == min_size
    and result.allowances == allowances
  claim are_held(groups, result.groups)

  slots = groups.map(group => some(group))
  proof slots_are_groups(slots, groups, survey)

  Merger {
    survey,
    min_size,
    allowances: proof_only(allowances),
    groups: slots,
    room: allowances.map(allowance => Int(allowance)),
  }
}

fn Merger.close_gaps(edit self) {
  claim has_no_gaps(@groups)
  claim if has_no_gaps(old @groups) {
    identical(self, old self)
  } else {
    @groups.size < old @groups.size
  }

  @groups.retain(slot => slot is not none)
}

// Gives each undersized group a turn to merge, smallest first.
fn Merger.run_round(edit self) {
  proved require has_no_gaps(@groups)
  claim @groups.size == old @groups.size
  claim if has_no_gaps(@groups) {
    every at in 0..@groups.size { @is_stuck(at) }
  }

  turn_count = @groups.count(slot => slot is some(group) and group.size < @min_size)
  if turn_count == 0 { return }

  var directory = Directory(@groups, @room.size, turn_count)
  turns = @smallest_first()
  for turn, at in turns {
    invariant if has_no_gaps(@groups) {
      every done in 0..turn { @is_stuck(turns[done]) }
    }

    invariant every later in turn..turns.size { @groups[turns[later]] is not none }

    if @group(at).size < @min_size and @best_partner(at, directory) is some(partner) {
      directory.remove(at, @group(at))
      directory.remove(partner, @group(partner))
      @merge(at, partner)
      proof slots_are_chargeable(@groups, @survey)
      directory.add(partner, @group(partner))
    }
  }
}

fn Merger.smallest_first(self) -> List<Int> {
  proved require has_no_gaps(@groups)
  claim result.size == @groups.size and result.all_distinct(at => at)
  claim every at in result { 0 <= at < @groups.size }
  claim every at in 0..@groups.size { result.has(at) }

  sizes = List.filled_by(@groups.size, at => @group(at).size)
  var turns = List.filled_by(@groups.size, at => at)
  turns.sort_by(at => sizes[at])
  turns
}

fn Merger.group(self, at: Int) -> read Group {
  proved require 0 <= at < @groups.size, @groups[at] is not none

  @groups[at] else panic("a group only leaves a gap on its own turn")
}

// Whether `partner` has a lower charge than `other`, or has the same and is no smaller.
spec fn is_as_good(group: Group, partner: Group, other: Group) -> Bool {
  total_charge(group, partner) < total_charge(group, other)
    or (total_charge(group, partner) == total_charge(group, other) and partner.size >= other.size)
}

// Whether `best` is the best partner, or is none if the group can merge with no other.
spec fn is_best(groups: [Group?], room: [Int], at: Int, best: Int?) -> Bool {
  0 <= at < groups.size and groups[at] is some(group) and match best {
    none => every other_at in 0..groups.size {
      if other_at != at and groups[other_at] is some(other) { not can_merge(group, other, room) }
    }
    some(partner_at) => 0 <= partner_at < groups.size
      and partner_at != at
      and groups[partner_at] is some(partner)
      and can_merge(group, partner, room)
      and every other_at in 0..groups.size {
        if other_at != at and groups[other_at] is some(other) and can_merge(group, other, room) {
          is_as_good(group, partner, other)
        }
      }
  }
}

// Of the partners that the group can merge with, returns the one with the least total charge. A tie
// goes to the largest, which keeps two groups with the same loaders from both growing too large to
// be merged.
fn Merger.best_partner(self, at: Int, directory: Directory) -> Int? {
  proved require identical(directory.slots, @groups), directory.entry_count() == @room.size
  proved require 0 <= at < @groups.size, @groups[at] is not none
  claim is_best(@groups, @room, at, result)

  group = @group(at)
  proof slots_are_chargeable(@groups, @survey)
  candidates = directory.candidates(group, @room)
  estimates = Estimates(directory, at, group, candidates)

  // With one loader, estimating a merge takes about as long as weighing it.
  is_estimated = group.loads.size > 1
  ceiling = if is_estimated { @likely_charge(at, estimates) } else { i128.max_value() }
  var best: Int? = none, least_charge = i128.max_value(), best_size = -1
  for other_at in candidates.iter() {
    invariant if best is some(chosen) {
      0 <= chosen < @groups.size
        and chosen != at
        and @groups[chosen] is some(partner)
        and can_merge(group, partner, @room)
        and 0 <= least_charge == total_charge(group, partner)
        and best_size == partner.size
    } else {
      least_charge == i128.max_value() and best_size == -1
    }

    invariant every done, slot in @groups {
      if done != at
          and not _rest.has(done)
          and slot is some(other)
          and can_merge(group, other, @room)
          and total_charge(group, other) <= ceiling {
        best is not none
          and (least_charge < total_charge(group, other)
            or (least_charge == total_charge(group, other) and best_size >= other.size))
      }
    }

    proof if @groups[other_at] is some(other) { charge_is_bounded(group.loads, other) }

    limit = min(least_charge, ceiling)
    if other_at == at or (is_estimated and estimates.least_charge(other_at) > limit) { continue }
    other = @group(other_at)
    total = total_charge_within(group, other, @room, limit) else continue
    if (total < least_charge or other.size > best_size) and is_helpful(group, other) {
      (best, least_charge, best_size) = (other_at, total, other.size)
    }
  }

  best
}

// Returns the charge of the merge that looks cheapest, or the largest i128 if it's refused. With
// no such limit to start from, each of a long run of partners might be better than the last, and
// have to be weighed in full.
fn Merger.likely_charge(self, at: Int, estimates: Estimates) -> i128 {
  proved require identical(estimates.directory.slots, @groups), estimates.at == at
  proved require every n: Int {
    if estimates.candidates.has(n) { 0 <= n < @groups.size and @groups[n] is not none }
  }

  claim result >= 0
  claim result == i128.max_value() or any other_at, slot in @groups {
    other_at != at
      and @groups[at] is some(group)
      and slot is some(other)
      and can_merge(group, other, @room)
      and total_charge(group, other) == result
  }

  var likely = at, least = i128.max_value()
  for other_at in estimates.candidates.iter() {
    invariant 0 <= likely < @groups.size and @groups[likely] is not none

    estimate = estimates.least_charge(other_at)
    if estimate < least and other_at != at { (likely, least) = (other_at, estimate) }
  }

  group = @group(at)
  other = @group(likely)
  if likely == at or not is_helpful(group, other) { return i128.max_value() }
  total_charge_within(group, other, @room, i128.max_value()) else i128.max_value()
}

fn Merger.merge(edit self, from: Int, into: Int) {
  proved require is_best(@groups, @room, from, into)
  proved require @groups[from] is some(group) and group.size < @min_size
  claim @groups.size == old @groups.size and @groups[from] is none and @groups[into] is not none
  claim every at in 0..@groups.size {
    at == from or at == into or identical(@groups[at], old @groups[at])
  }

  // Rule 7. No load list gets longer, and some gets shorter.
  claim every entry: Int { load_count(@groups, entry) <= load_count(old @groups, entry) }
  claim any entry: Int { load_count(@groups, entry) < load_count(old @groups, entry) }

  spec before = self
  small = @groups[from].take() else panic("a group merges once")
  partner = @groups[into].take() else panic("a partner isn't a gap")
  spec rest = @groups
  proof slots_are_not_negative(rest, @survey)
  proof extras_are_not_negative(small, @survey)
  proof extras_are_not_negative(partner, @survey)
  prove every entry, left in @room {
    left + extra_in(small.loads, entry) + extra_in(partner.loads, entry) + slot_extra(rest, entry)
      == @allowances[entry]
  }

  give_back(edit @room, small.loads)
  give_back(edit @room, partner.loads)

  prove every entry: Int {
    if small.would_pay(entry, partner) { entry < @room.size and partner.size <= old @room[entry] }
  }

  prove every entry: Int {
    if partner.would_pay(entry, small) { entry < @room.size and small.size <= old @room[entry] }
  }

  prove every entry: Int {
    not (small.would_pay(entry, partner) and partner.would_pay(entry, small))
  }

  spec host = partner
  merged = partner.joined(small, @survey)
  proof merged_group_has_no_large_twin(before, from, into, merged)
  proof helpful_join_saves_a_load(merged, host, small, @survey.routes)
  prove every entry: Int {
    load_count(before.groups, entry)
      == load_count(rest, entry) + times_loaded(small, entry) + times_loaded(host, entry)
  }

  use_up(edit @room, merged.loads)
  @groups[into] = merged
}
