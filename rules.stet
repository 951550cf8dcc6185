// The rules that plans, run lists and ahead lists are proved to keep, in terms of what a caller
// passes and gets back. Only claims use these.

import ./chunkplan { Node, Options, Plan }
import ./planner/network { Steps }

pub spec fn is_node(nodes: [Node], name: Text) -> Bool {
  any node in nodes { node.name == name }
}

pub spec fn has_unique_names(nodes: [Node]) -> Bool { nodes.all_distinct(node => node.name) }

pub spec fn are_nodes(nodes: [Node], names: [Text]) -> Bool {
  every name in names { is_node(nodes, name) }
}

pub spec fn is_valid_graph(nodes: [Node], entry_points: [Text]) -> Bool {
  are_nodes(nodes, entry_points)
    and nodes.sum(node => node.size) <= Int.max_value()
    and every node in nodes {
      are_nodes(nodes, node.immediate) and are_nodes(nodes, node.deferred)
    }
}

// Each allowance is for an entry point or the target of a deferred link.
pub spec fn are_valid_options(nodes: [Node], entry_points: [Text], options: Options) -> Bool {
  every name, _ in options.allowances {
    entry_points.has(name) or any node in nodes { node.deferred.has(name) }
  }
}

pub spec fn is_valid_input(nodes: [Node], entry_points: [Text], options: Options) -> Bool {
  has_unique_names(nodes)
    and is_valid_graph(nodes, entry_points)
    and are_valid_options(nodes, entry_points, options)
}

pub spec fn size_of(nodes: [Node], name: Text) -> Int {
  if nodes.first_where(node => node.name == name) is some(node) { node.size } else { 0 }
}

pub spec fn is_eager(nodes: [Node], name: Text) -> Bool {
  any node in nodes { node.name == name and node.is_eager }
}

pub type Links = immediate | both_kinds

pub spec fn has_link(node: Node, links: Links, to: Text) -> Bool {
  node.immediate.has(to) or (links is :both_kinds and node.deferred.has(to))
}

// Whether some number of links lead from one of `starts` to a node. That number may be 0.
pub spec fn is_reached(nodes: [Node], links: Links, starts: [Text], name: Text) -> Bool {
  opaque
  any steps: Steps { is_reached_in(nodes, links, starts, name, steps.count) }
}

pub spec fn is_reached_in(
  nodes: [Node],
  links: Links,
  starts: [Text],
  name: Text,
  steps: Int,
) -> Bool {
  decreases steps

  if steps <= 0 { return starts.has(name) }
  any from in nodes {
    has_link(from, links, name) and is_reached_in(nodes, links, starts, from.name, steps - 1)
  }
}

pub spec fn is_used(nodes: [Node], entry_points: [Text], name: Text) -> Bool {
  is_reached(nodes, :both_kinds, entry_points, name)
}

pub spec fn is_entry(nodes: [Node], entry_points: [Text], name: Text) -> Bool {
  entry_points.has(name) or any from in nodes {
    is_used(nodes, entry_points, from.name) and from.deferred.has(name)
  }
}

pub spec fn needs(nodes: [Node], entry: Text, name: Text) -> Bool {
  is_reached(nodes, :immediate, [entry], name)
}

pub spec fn opens(nodes: [Node], entry: Text, next: Text) -> Bool {
  any node in nodes { needs(nodes, entry, node.name) and node.deferred.has(next) }
}

// A route lists entries in the order that they're opened. Each is an entry point, or is opened by
// one that came before it.
pub spec fn is_route(nodes: [Node], entry_points: [Text], route: [Text]) -> Bool {
  every at, entry in route {
    entry_points.has(entry) or any earlier in 0..at { opens(nodes, route[earlier], entry) }
  }
}

// Rule 1. A node that's reached is in one chunk, and any other is listed once as unreached.
// No other name appears.
pub spec fn places_each_node(nodes: [Node], entry_points: [Text], plan: Plan) -> Bool {
  are_nodes(nodes, plan.unreached)
    and (every chunk in plan.chunks { chunk.nodes.size > 0 and are_nodes(nodes, chunk.nodes) })
    and every node in nodes {
      times_in_chunks(plan, node.name) + times_in(plan.unreached, node.name) == 1
        and plan.unreached.has(node.name) == not is_used(nodes, entry_points, node.name)
    }
}

pub spec fn times_in(names: [Text], name: Text) -> Int { names.count(each => each == name) }

pub spec fn times_in_chunks(plan: Plan, name: Text) -> Int {
  plan.chunks.sum(chunk => times_in(chunk.nodes, name))
}

// Each entry has one load list, which has no chunk twice, and nothing else has one.
pub spec fn lists_each_entry(nodes: [Node], entry_points: [Text], plan: Plan) -> Bool {
  plan.entries.all_distinct(entry => entry.name)
    and (every name: Text {
      (any entry in plan.entries { entry.name == name }) == is_entry(nodes, entry_points, name)
    })
    and every entry in plan.entries {
      entry.is_deferred == not entry_points.has(entry.name)
        and entry.loads.all_distinct(chunk => chunk)
        and every chunk in entry.loads { chunk < plan.chunks.size }
    }
}

pub spec fn loads(plan: Plan, name: Text, chunk: Int) -> Bool {
  any entry in plan.entries {
    entry.name == name and any listed in entry.loads { listed == chunk }
  }
}

// Rule 2. On any route, all that an entry needs is in its own load list or an earlier entry's.
pub spec fn serves_every_route(nodes: [Node], entry_points: [Text], plan: Plan) -> Bool {
  every route: List<Text> {
    if is_route(nodes, entry_points, route) {
      every at, entry in route {
        every name: Text {
          if needs(nodes, entry, name) { has_loaded(plan, route[..at + 1], name) }
        }
      }
    }
  }
}

pub spec fn has_loaded(plan: Plan, opened: [Text], name: Text) -> Bool {
  any chunk in 0..plan.chunks.size {
    plan.chunks[chunk].nodes.has(name) and any entry in opened { loads(plan, entry, chunk) }
  }
}

// Rule 3. An entry's extra weight is told truly, and is within the allowance that's given under its
// name, or else the general one.
pub spec fn keeps_allowances(nodes: [Node], options: Options, plan: Plan) -> Bool {
  every entry in plan.entries {
    entry.allowance == (options.allowances.get(entry.name) else options.allowance)
      and entry.extra
        == entry.loads.sum(chunk => unneeded_weight(nodes, entry.name, members(plan, chunk)))
      and entry.extra <= entry.allowance
  }
}

pub spec fn members(plan: Plan, chunk: Int) -> [Text] {
  if 0 <= chunk < plan.chunks.size { plan.chunks[chunk].nodes } else { [] }
}

pub spec fn unneeded_weight(nodes: [Node], entry: Text, names: [Text]) -> Int {
  names.sum(name => if needs(nodes, entry, name) { 0 } else { size_of(nodes, name) })
}

pub spec fn weight(nodes: [Node], names: [Text]) -> Int { names.sum(name => size_of(nodes, name)) }

// The size of a chunk or a load list is that of the nodes in it.
pub spec fn tells_sizes(nodes: [Node], plan: Plan) -> Bool {
  (every chunk in plan.chunks { chunk.size == weight(nodes, chunk.nodes) })
    and every entry in plan.entries {
      entry.size == entry.loads.sum(chunk => weight(nodes, members(plan, chunk)))
    }
}

// A spec type's list can be of any length.
pub spec data Route { entries: List<Text> }

// Whether some route comes to an entry before any other on it has loaded the chunk.
pub spec fn may_lack(
  nodes: [Node],
  entry_points: [Text],
  plan: Plan,
  entry: Text,
  chunk: Int,
) -> Bool {
  opaque
  any route: Route {
    is_route(nodes, entry_points, route.entries)
      and route.entries.last() == entry
      and every at in 0..route.entries.size - 1 { not loads(plan, route.entries[at], chunk) }
  }
}

// Rule 4. An entry only loads a chunk that it isn't certain to have already, and needs some of.
pub spec fn loads_nothing_in_vain(nodes: [Node], entry_points: [Text], plan: Plan) -> Bool {
  every entry in plan.entries {
    every chunk in entry.loads {
      may_lack(nodes, entry_points, plan, entry.name, chunk)
        and any name in members(plan, chunk) { needs(nodes, entry.name, name) }
    }
  }
}

// Rule 5. No two chunks are loaded by just the same entries.
pub spec fn has_no_twins(plan: Plan) -> Bool {
  every a in 0..plan.chunks.size {
    every b in 0..plan.chunks.size {
      a == b
        or any entry in plan.entries { loads(plan, entry.name, a) != loads(plan, entry.name, b) }
    }
  }
}

// Rule 6. A chunk is only left undersized if each merge that would help is blocked, by an
// allowance or by being barred.
pub spec fn is_fully_merged(
  nodes: [Node],
  entry_points: [Text],
  options: Options,
  plan: Plan,
) -> Bool {
  every small, chunk in plan.chunks {
    every other in 0..plan.chunks.size {
      if other != small
          and chunk.size < options.min_chunk_size
          and helps(nodes, entry_points, plan, small, other) {
        is_blocked(nodes, entry_points, plan, small, other)
          or is_blocked(nodes, entry_points, plan, other, small)
      }
    }
  }
}

// Whether a merge helps. Being certain of the joined chunk, but of neither part, isn't enough.
pub spec fn helps(nodes: [Node], entry_points: [Text], plan: Plan, a: Int, b: Int) -> Bool {
  is_had_with(nodes, entry_points, plan, a, b) or is_had_with(nodes, entry_points, plan, b, a)
}

// Whether some entry loads `host`, and either loads `guest` too or is certain to have it already.
pub spec fn is_had_with(
  nodes: [Node],
  entry_points: [Text],
  plan: Plan,
  host: Int,
  guest: Int,
) -> Bool {
  any entry in plan.entries {
    loads(plan, entry.name, host)
      and (loads(plan, entry.name, guest)
        or not may_lack(nodes, entry_points, plan, entry.name, guest))
  }
}

// Whether some entry that loads `host`, and might not have `guest`, has no room for all of `guest`,
// or would be charged for an eager chunk.
pub spec fn is_blocked(
  nodes: [Node],
  entry_points: [Text],
  plan: Plan,
  host: Int,
  guest: Int,
) -> Bool {
  0 <= guest < plan.chunks.size and any entry in plan.entries {
    loads(plan, entry.name, host)
      and not loads(plan, entry.name, guest)
      and may_lack(nodes, entry_points, plan, entry.name, guest)
      and (plan.chunks[guest].is_eager or entry.extra + plan.chunks[guest].size > entry.allowance)
  }
}

// A chunk is eager if any of its nodes is, and not otherwise.
pub spec fn tells_eager_chunks(nodes: [Node], plan: Plan) -> Bool {
  every chunk in plan.chunks {
    chunk.is_eager == any name in chunk.nodes { is_eager(nodes, name) }
  }
}

// Rule 9. Whichever entries have been opened, one of them needs each eager node that's loaded.
pub spec fn loads_nothing_eager_early(nodes: [Node], plan: Plan) -> Bool {
  every opened: List<Text>, name: Text {
    if is_eager(nodes, name) and has_loaded(plan, opened, name) {
      any entry in opened { needs(nodes, entry, name) }
    }
  }
}

// Whether some route comes to an entry before any other on it has needed the node.
pub spec fn may_not_have_run(nodes: [Node], entry_points: [Text], entry: Text, name: Text) -> Bool {
  opaque
  any route: Route {
    arrives_unneeded(nodes, entry_points, route.entries, entry, name)
  }
}

pub spec fn arrives_unneeded(
  nodes: [Node],
  entry_points: [Text],
  route: [Text],
  entry: Text,
  name: Text,
) -> Bool {
  is_route(nodes, entry_points, route)
    and route.last() == entry
    and every at in 0..route.size - 1 { not needs(nodes, route[at], name) }
}

pub spec fn has_immediate_link(nodes: [Node], from: Text, to: Text) -> Bool {
  any node in nodes { node.name == from and node.immediate.has(to) }
}

// A run list has each node that the entry needs and that isn't certain to have run, once. A node
// only comes before one that it links to if that one leads back to it.
pub spec fn is_run_list(nodes: [Node], entry_points: [Text], entry: Text, list: [Text]) -> Bool {
  list.all_distinct(name => name)
    and (every name: Text {
      list.has(name)
        == (needs(nodes, entry, name) and may_not_have_run(nodes, entry_points, entry, name))
    })
    and every later, to in list {
      every at in 0..later {
        if has_immediate_link(nodes, list[at], to) { needs(nodes, to, list[at]) }
      }
    }
}

// Whether an entry can be open without a chunk.
pub spec fn may_be_without(
  nodes: [Node],
  entry_points: [Text],
  plan: Plan,
  entry: Text,
  chunk: Int,
) -> Bool {
  not loads(plan, entry, chunk) and may_lack(nodes, entry_points, plan, entry, chunk)
}

// Whether a chunk may be in an entry's ahead list.
pub spec fn is_candidate(
  nodes: [Node],
  entry_points: [Text],
  plan: Plan,
  entry: Text,
  chunk: Int,
) -> Bool {
  0 <= chunk < plan.chunks.size
    and not plan.chunks[chunk].is_eager
    and may_be_without(nodes, entry_points, plan, entry, chunk)
    and any next in plan.entries {
      opens(nodes, entry, next.name) and loads(plan, next.name, chunk)
    }
}

pub spec fn total_size(plan: Plan, chunks: [Size]) -> Int {
  chunks.sum(chunk => if chunk < plan.chunks.size { plan.chunks[chunk].size } else { 0 })
}

// Rule 11. An ahead list has only candidates, once each, and is within its budget. There's
// no room for any other candidate.
pub spec fn is_ahead_list(
  nodes: [Node],
  entry_points: [Text],
  plan: Plan,
  entry: Text,
  budget: Int,
  list: [Size],
) -> Bool {
  list.all_distinct(chunk => chunk)
    and (every chunk in list { is_candidate(nodes, entry_points, plan, entry, chunk) })
    and total_size(plan, list) <= budget
    and every chunk, other in plan.chunks {
      if is_candidate(nodes, entry_points, plan, entry, chunk) {
        list.has(chunk) or total_size(plan, list) + other.size > budget
      }
    }
}
