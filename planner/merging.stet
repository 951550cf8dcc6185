// Merges undersized groups into others, as far as the entries' allowances go.

import ./grouping { Group }
import ./network { Weight }
import ./routes { Routes }

type Merger {
  groups: List<Group?>,  // A group that's been merged into another leaves a gap.
  room: List<Int>,       // How much more extra weight each entry may take.
}

// The groups that come in have no extra weight. Those that come out may still be undersized, if no
// merge is affordable.
pub fn merge_undersized(
  take groups: List<Group>,
  routes: Routes,
  min_size: Int,
  allowances: [Weight],
) -> List<Group> {
  var merger = Merger { groups: groups.map(group => some(group)), room: copy allowances }

  // A merge can make one that was refused affordable, so this goes on until a round makes none.
  loop {
    count = merger.groups.size
    merger.run_round(routes, min_size)
    merger.groups.retain(group => group is not none)
    if merger.groups.size == count { break }
  }

  merger.groups.filter_map(group => group)
}

// Gives each undersized group a turn to merge, smallest first.
fn Merger.run_round(edit self, routes: Routes, min_size: Int) {
  turns = List.filled_by(@groups.size, at => at).sorted_by(at => @group(at).size)
  for at in turns {
    if @group(at).size < min_size and @best_partner(at) is some(partner) {
      @merge(at, partner, routes)
    }
  }
}

fn Merger.group(self, at: Int) -> read Group {
  @groups[at] else panic("a group only leaves a gap on its own turn")
}

// Returns the affordable partner that wastes the least. A tie goes to the largest, which keeps two
// groups with the same loaders from both growing too large to be merged.
fn Merger.best_partner(self, at: Int) -> Int? {
  group = @group(at)
  var best: Int? = none, best_rank = (i128(0), 0)
  for other_at, slot in @groups {
    other = slot else continue
    if other_at == at { continue }

    for_group = @waste(group, other) else continue
    for_other = @waste(other, group) else continue
    rank = (for_group + for_other, -other.size)
    if best is none or rank < best_rank { (best, best_rank) = (other_at, rank) }
  }

  best
}

// Each entry that loads `host`, and might not have `guest`, would pay for all of `guest`. This
// returns what they'd pay together, or none if one of them can't afford it.
fn Merger.waste(self, host: Group, guest: Group) -> i128? {
  var payers = 0
  for load in host.loads {
    if not guest.lacking.has(load.entry) { continue }
    if @room[load.entry] < guest.size { return none }
    payers += 1
  }

  i128(payers) * i128(guest.size)
}

fn Merger.merge(edit self, from: Int, into: Int, routes: Routes) {
  small = @groups[from].take() else panic("a group merges once")
  partner = @groups[into].take() else panic("a partner isn't a gap")
  for load in small.loads + partner.loads { @room[load.entry] += load.extra }

  merged = partner.joined(small, routes)
  for load in merged.loads { @room[load.entry] -= load.extra }
  @groups[into] = merged
}
