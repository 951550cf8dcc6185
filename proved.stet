// The rules that are about several results together: rule 10, and rule 9 for ahead lists. Each
// lemma requires only what `plan` and the two `get`s claim of their results.

import ./chunkplan { Node, Plan }
import ./planner/network { Steps }
import ./rules { Route, has_immediate_link, needs }

// A route, and the run list of each entry on it.
pub data Visit { route: List<Text>, lists: List<List<Text>> }

pub spec fn Visit.is_of(self, nodes: [Node], entry_points: [Text]) -> Bool {
  rules.is_route(nodes, entry_points, @route)
    and @lists.size == @route.size
    and every at, entry in @route { rules.is_run_list(nodes, entry_points, entry, @lists[at]) }
}

// Whether a node is in the run list of one of the first `count` entries.
pub spec fn Visit.has_run(self, count: Int, name: Text) -> Bool {
  any at, list in @lists { at < count and list.has(name) }
}

// Each entry only runs nodes that it needs, and once it has, all that it needs has run.
pub proof fn runs_just_what_is_needed(nodes: [Node], entry_points: [Text], visit: Visit) {
  require visit.is_of(nodes, entry_points)
  claim every at, entry in visit.route {
    every name: Text {
      (if visit.lists[at].has(name) { needs(nodes, entry, name) })
        and (if needs(nodes, entry, name) { visit.has_run(at + 1, name) })
    }
  }

  prove every at, entry in visit.route {
    every name: Text {
      if needs(nodes, entry, name) { visit.has_run(at + 1, name) }
    }
  } by {
    first_user_runs_it(nodes, entry_points, visit, at, name)
  }
}

// Each node is loaded by the time that it runs.
pub proof fn runs_only_what_is_loaded(
  nodes: [Node],
  entry_points: [Text],
  visit: Visit,
  plan: Plan,
) {
  require visit.is_of(nodes, entry_points), rules.serves_every_route(nodes, entry_points, plan)
  claim every at, list in visit.lists {
    every name: Text {
      if list.has(name) { rules.has_loaded(plan, visit.route[..at + 1], name) }
    }
  }
}

// Each node runs after its immediate links, except those that lead back to it.
pub proof fn runs_links_first(nodes: [Node], entry_points: [Text], visit: Visit) {
  require visit.is_of(nodes, entry_points)
  claim every at, list in visit.lists {
    every place, name in list {
      every to: Text {
        if has_immediate_link(nodes, name, to) {
          visit.has_run(at, to) or list[..place].has(to) or needs(nodes, to, name)
        }
      }
    }
  } by {
    link_is_needed(nodes, visit.route[at], name, to)
    first_user_runs_it(nodes, entry_points, visit, at, to)
  }
}

proof fn first_user_runs_it(
  nodes: [Node],
  entry_points: [Text],
  visit: Visit,
  at: Int,
  name: Text,
) {
  require visit.is_of(nodes, entry_points), 0 <= at < visit.route.size
  require needs(nodes, visit.route[at], name)
  decreases at
  claim visit.has_run(at + 1, name)

  if visit.route[..at].find_where(entry => needs(nodes, entry, name)) is some(earlier) {
    first_user_runs_it(nodes, entry_points, visit, earlier, name)
  } else {
    route = Route { entries: visit.route[..at + 1] }
    prove rules.arrives_unneeded(nodes, entry_points, route.entries, visit.route[at], name)
  }
}

proof fn needed_after(nodes: [Node], entry: Text, name: Text, steps: Steps) {
  require rules.is_reached_in(nodes, :immediate, [entry], name, steps.count)
  claim needs(nodes, entry, name)
}

proof fn link_is_needed(nodes: [Node], entry: Text, from: Text, to: Text) {
  require needs(nodes, entry, from), has_immediate_link(nodes, from, to)
  claim needs(nodes, entry, to) and needs(nodes, to, to)

  needed_after(nodes, to, to, Steps { count: 0 })
  prove every steps: Steps {
    if rules.is_reached_in(nodes, :immediate, [entry], from, steps.count) {
      needs(nodes, entry, to)
    }
  } by {
    needed_after(nodes, entry, to, Steps { count: max(steps.count, 0) + 1 })
  }
}

// Loading an ahead list brings in no eager node, so rule 9 holds however many are loaded.
pub proof fn loads_nothing_eager_ahead(
  nodes: [Node],
  entry_points: [Text],
  plan: Plan,
  entry: Text,
  budget: Int,
  list: [Size],
) {
  require rules.tells_eager_chunks(nodes, plan)
  require rules.is_ahead_list(nodes, entry_points, plan, entry, budget, list)
  claim every chunk in list {
    every name in rules.members(plan, chunk) { not rules.is_eager(nodes, name) }
  }
}
