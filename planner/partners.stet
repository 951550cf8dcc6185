// Chooses the partner that an undersized group merges with. Here a slot is a position in the
// merger's list of groups.

part proofs/partners

import bitset { BitSet }
import ./charging {
  can_merge, charge_for, is_chargeable, is_helpful, total_charge, total_charge_within,
}
import ./directory { Directory, Estimates }
import ./grouping { Group, Load }

// No merge's total charge is above this.
const any_charge = i128.max_value()

// Whether `partner` has a lower charge than `other`, or has the same and is no smaller.
pub spec fn is_as_good(group: Group, partner: Group, other: Group) -> Bool {
  total_charge(group, partner) < total_charge(group, other)
    or (total_charge(group, partner) == total_charge(group, other) and partner.size >= other.size)
}

// Whether `best` is the best partner, or is none if the group can merge with no other.
pub spec fn is_best(groups: [Group?], room: [Int], at: Int, best: Int?) -> Bool {
  0 <= at < groups.size and groups[at] is some(group) and match best {
    none => every other_at in 0..groups.size {
      if other_at != at and groups[other_at] is some(other) { not can_merge(group, other, room) }
    }
    some(partner_at) => 0 <= partner_at < groups.size
      and partner_at != at
      and groups[partner_at] is some(partner)
      and can_merge(group, partner, room)
      and every other_at in 0..groups.size {
        if other_at != at and groups[other_at] is some(other) and can_merge(group, other, room) {
          is_as_good(group, partner, other)
        }
      }
  }
}

// A merge that could be made, with the partner's slot and size, and the total charge.
data Choice { at: Size, size: Int, charge: i128 }

// A tie goes to the larger partner, which keeps two groups with the same loaders from both growing
// too large to be merged, and then to the earlier one.
inline fn Choice.beats(self, other: Choice) -> Bool {
  (@charge, other.size, @at) < (other.charge, @size, other.at)
}

// A search for the partner of the group in the slot `at`.
data Search { slots: [Group?], room: [Int], at: Size, group: read Group }

// Of the partners that the group at `at` can merge with, returns the one with the least charge.
internal fn best_partner(slots: [Group?], room: [Int], at: Size, directory: Directory) -> Int? {
  proved require identical(directory.slots, slots), directory.entry_count() == room.size
  proved require at < slots.size, slots[at] is not none
  claim is_best(slots, room, at, result)

  group = group_in(slots, at)
  search = Search { slots, room, at, group }
  candidates = directory.candidates(group, room)

  // With one loader, estimating a charge takes about as long as working it out.
  best = if group.loads.size > 1 {
    search.best_by_estimates(Estimates(directory, at, group, candidates))
  } else {
    search.best_of(candidates)
  }

  best.map(choice => Int(choice.at))
}

fn Search.best_of(self, candidates: BitSet) -> Choice? {
  proved require @is_sound(), are_filled(@slots, candidates)
  claim @is_possible(result)
  claim every other_at: Int {
    if candidates.has(other_at) { @is_unbeaten(result, other_at) }
  }

  var best: Choice? = none
  for other_at in candidates.iter() {
    invariant every done: Int {
      if candidates.has(done) and not _rest.has(done) { @is_unbeaten(best, done) }
    }

    best = @better_of(best, other_at)
  }

  best
}

// The same, but it passes over each candidate whose estimate is above the best charge so far.
fn Search.best_by_estimates(self, estimates: Estimates) -> Choice? {
  proved require @is_sound(), are_filled(@slots, estimates.candidates)
  proved require identical(estimates.directory.slots, @slots), estimates.at == @at
  claim @is_possible(result)
  claim every other_at: Int {
    if estimates.candidates.has(other_at) { @is_unbeaten(result, other_at) }
  }

  // Without a good choice to start from, each of a long run of candidates might be better than the
  // last, and none could be passed over.
  var best: Choice? = none
  if estimates.likeliest() is some(likely) { best = @better_of(none, likely) }

  for other_at in estimates.candidates.iter() {
    invariant every done: Int {
      if estimates.candidates.has(done) and not _rest.has(done) { @is_unbeaten(best, done) }
    }

    if best is some(choice) and estimates.least_charge(other_at) > choice.charge { continue }
    best = @better_of(best, other_at)
  }

  best
}

// Returns the merge with the group at `other_at` if that can be made and beats `best`, or else
// `best`.
inline fn Search.better_of(self, best: Choice?, other_at: Size) -> Choice? {
  proved require @is_sound(), @is_possible(best)
  proved require other_at < @slots.size, @slots[other_at] is not none
  claim @is_possible(result) and @is_unbeaten(result, other_at)
  claim every done: Int {
    if @is_unbeaten(best, done) { @is_unbeaten(result, done) }
  }

  if other_at == @at { return best }
  other = group_in(@slots, other_at)
  proof charge_is_bounded(@group.loads, other)
  proof charge_is_bounded(other.loads, @group)  // So `any_charge` is above the two together.
  charge = total_charge_within(@group, other, @room, best?.charge else any_charge) else return best
  choice = Choice { at: other_at, size: other.size, charge }
  if best is some(rival) and not choice.beats(rival) { return best }
  if is_helpful(@group, other) { choice } else { best }
}

internal inline fn group_in(slots: [Group?], at: Int) -> read Group {
  proved require 0 <= at < slots.size, slots[at] is not none

  slots[at] else panic("a group only leaves a gap on its own turn")
}
