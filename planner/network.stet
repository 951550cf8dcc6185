// The user's graph with its nodes numbered from 0, which is the form that the planner works on.

part proofs/network

import bitset { BitSet }
import ./sets { add_each, is_below }

pub type Weight = Int where it >= 0

pub type Network {
  pub readonly sizes: List<Weight>,
  pub readonly immediate: List<List<Size>>,
  pub readonly deferred: List<List<Size>>,
  pub readonly eager: List<Bool>,
  pub readonly starts: List<Size>,  // The entry points, which can be opened with nothing loaded.
}
  claim @immediate.size == @deferred.size == @eager.size == @sizes.size
  claim are_in_range(@immediate, @sizes.size) and are_in_range(@deferred, @sizes.size)
  claim every start in @starts { start < @sizes.size }
  claim @sizes.sum() <= Int.max_value()

pub spec fn are_in_range(lists: [List<Size>], count: Int) -> Bool {
  every list in lists {
    every number in list { number < count }
  }
}

// This is `set.has(number)`, for a proof's numbers, which have no limit. The package's own proofs
// can do without it, but a program that uses the package proves them again and needs the test.
pub spec fn is_in(set: BitSet, number: Int) -> Bool {
  Int.min_value() <= number <= Int.max_value() and set.has(number)
}

internal fn Network.new(
  take sizes: List<Weight>,
  take immediate: List<List<Size>>,
  take deferred: List<List<Size>>,
  take eager: List<Bool>,
  take starts: List<Size>,
) -> Network {
  proved require immediate.size == deferred.size == eager.size == sizes.size
  proved require are_in_range(immediate, sizes.size), are_in_range(deferred, sizes.size)
  proved require every start in starts { start < sizes.size }
  proved require sizes.sum() <= Int.max_value()

  Network { sizes, immediate, deferred, eager, starts }
}

pub spec fn Network.size_of(self, node: Int) -> Int {
  claim result >= 0

  @sizes.get(node) else 0
}

pub spec fn Network.weight(self, nodes: [Size]) -> Int {
  claim result >= 0

  nodes.sum(node => @size_of(node))
}

internal fn Network.weigh(self, nodes: [Size]) -> Weight {
  proved require @weight(nodes) <= Int.max_value(), every node in nodes { node < @sizes.size }
  claim result == @weight(nodes)

  var total = 0
  for node in nodes { total += @sizes[node] }

  total
}

pub spec fn Network.is_eager(self, node: Int) -> Bool { 0 <= node < @eager.size and @eager[node] }

pub spec fn Network.has_eager(self, nodes: [Size]) -> Bool {
  any node in nodes { @is_eager(node) }
}

internal fn Network.is_any_eager(self, nodes: [Size]) -> Bool {
  proved require every node in nodes { node < @sizes.size }
  claim result == @has_eager(nodes)

  nodes.any(node => @eager[node])
}

// Whether some number of links lead from one of `starts` to `node`. That number may be 0.
pub spec fn is_reached(links: [List<Size>], starts: [Size], node: Int) -> Bool {
  opaque
  any steps: Steps { is_reached_in(links, starts, node, steps.count) }
}

pub spec data Steps { count: Int }

pub spec fn is_reached_in(links: [List<Size>], starts: [Size], node: Int, steps: Int) -> Bool {
  if steps <= 0 {
    return any start in starts { start == node }
  }

  any from in 0..links.size {
    has_link(links, from, node) and is_reached_in(links, starts, from, steps - 1)
  }
}

pub spec fn has_link(links: [List<Size>], from: Int, to: Int) -> Bool {
  0 <= from < links.size and any target in links[from] { target == to }
}

// Each node's links of both kinds.
pub spec fn Network.links(self) -> List<List<Size>> {
  claim result.size == @sizes.size and are_in_range(result, result.size)
  claim every from: Int, to: Int {
    has_link(result, from, to)
      == (0 <= from < @sizes.size
        and (has_link(@immediate, from, to) or has_link(@deferred, from, to)))
  }

  range_list(0, @sizes.size).map(node => @immediate[node] + @deferred[node])
}

// Returns the nodes that the entry points reach, by links of either kind.
pub fn Network.needed(self) -> BitSet {
  claim every node: Int { result.has(node) == is_reached(@links(), @starts, node) }

  links = List.filled_by(@sizes.size, node => @immediate[node] + @deferred[node])
  reached(links, @starts)
}

// Returns the nodes that any of `sources` has a deferred link to.
internal fn Network.deferred_targets(self, sources: BitSet) -> BitSet {
  proved require is_below(sources, @sizes.size)
  claim every from: Int, to: Int {
    if sources.has(from) and has_link(@deferred, from, to) { result.has(to) }
  }

  claim every to: Int {
    if result.has(to) {
      any from: Int { sources.has(from) and has_link(@deferred, from, to) }
    }
  }

  var targets = BitSet.new()
  listed = sources.list()
  for at, source in listed {
    invariant every i in 0..at {
      every to: Int {
        if has_link(@deferred, listed[i], to) { targets.has(to) }
      }
    }

    add_each(edit targets, @deferred[source])
  }

  targets
}

// Returns `starts` and all that they lead to.
internal fn reached(links: [List<Size>], starts: [Size]) -> BitSet {
  proved require are_in_range(links, links.size), every start in starts { start < links.size }
  claim every node: Int { result.has(node) == is_reached(links, starts, node) }

  var found = BitSet.of(starts), queue = copy starts

  // After the starts, a node is queued at most once, so this many turns always empty the queue.
  turns = starts.size + links.size
  for done in 0..turns {
    // Queueing a node leaves one fewer to find.
    invariant missing(found, links.size) + queue.size <= turns and done <= queue.size

    if done == queue.size { break }
    from = queue[done]
    for at, target in links[from] {
      invariant every node: Int {
        found.has(node) == any queued in queue { queued == node }
      }

      invariant every queued in queue { is_reached(links, starts, queued) }
      invariant every i in 0..done {
        queue[i] < links.size and every to in links[queue[i]] { found.has(to) }
      }

      invariant every i in 0..at { found.has(links[from][i]) }
      invariant missing(found, links.size) + queue.size <= turns

      proof link_extends_reach(links, starts, from, target)
      spec before = found
      if found.add(target) { queue.push(target) }
      proof fewer_are_missing(before, found, links.size)
    }
  }

  proof closed_set_has_all_reached(links, starts, found)
  found
}
