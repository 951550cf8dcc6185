// Merges undersized groups into others, as far as the entries' allowances go.

import ./grouping { Group }
import ./network { Weight }
import ./survey { Survey }

type Merger {
  groups: List<Group?>,  // A group that's been merged into another leaves a gap.
  room: List<Int>,       // How much more extra weight each entry may take.
}

// The groups that come in have no extra weight. Those that come out may still be undersized, if no
// merge is affordable.
pub fn merge_undersized(
  take groups: List<Group>,
  survey: Survey,
  min_size: Int,
  allowances: [Weight],
) -> List<Group> {
  var merger = Merger { groups: groups.map(group => some(group)), room: copy allowances }

  // A merge can make one that was refused affordable, so this goes on until a round makes none.
  loop {
    count = merger.groups.size
    merger.run_round(survey, min_size)
    merger.groups.retain(group => group is not none)
    if merger.groups.size == count { break }
  }

  merger.groups.filter_map(group => group)
}

// Gives each undersized group a turn to merge, smallest first.
fn Merger.run_round(edit self, survey: Survey, min_size: Int) {
  turns = List.filled_by(@groups.size, at => at).sorted_by(at => @group(at).size)
  for at in turns {
    if @group(at).size < min_size and @best_partner(at) is some(partner) {
      @merge(at, partner, survey)
    }
  }
}

fn Merger.group(self, at: Int) -> read Group {
  @groups[at] else panic("a group only leaves a gap on its own turn")
}

// Returns the affordable partner that wastes the least. A tie goes to the largest, which keeps two
// groups with the same loaders from both growing too large to be merged.
fn Merger.best_partner(self, at: Int) -> Int? {
  group = @group(at)
  var best: Int? = none, least_waste = i128.max_value(), best_size = -1
  for other_at, slot in @groups {
    other = slot else continue
    if other_at == at { continue }

    for_group = @waste(group, other, least_waste) else continue
    for_other = @waste(other, group, least_waste - for_group) else continue
    waste = for_group + for_other
    if waste < least_waste or other.size > best_size {
      (best, least_waste, best_size) = (other_at, waste, other.size)
    }
  }

  best
}

// Each entry that loads `host`, and might not have `guest`, would pay for all of `guest`. This
// returns what they'd pay together, or none if one of them can't afford it or it's over `limit`.
// Most of the planner's time is spent here, and the limit ends most calls after an entry or two.
fn Merger.waste(self, host: Group, guest: Group, limit: i128) -> i128? {
  var total = i128(0)
  for load in host.loads {
    if not guest.lacking.has(load.entry) { continue }
    total += guest.size
    if total > limit or @room[load.entry] < guest.size { return none }
  }

  total
}

fn Merger.merge(edit self, from: Int, into: Int, survey: Survey) {
  small = @groups[from].take() else panic("a group merges once")
  partner = @groups[into].take() else panic("a partner isn't a gap")
  for load in small.loads + partner.loads { @room[load.entry] += load.extra }

  merged = partner.joined(small, survey)
  for load in merged.loads { @room[load.entry] -= load.extra }
  @groups[into] = merged
}
