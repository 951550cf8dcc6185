// Lemmas that show that a search finds exactly the nodes that are reached.

part of network

pub proof fn reached_after(links: [List<Size>], starts: [Size], node: Int, steps: Steps) {
  require is_reached_in(links, starts, node, steps.count)
  claim is_reached(links, starts, node)
}

pub proof fn link_extends_reach(links: [List<Size>], starts: [Size], from: Int, to: Int) {
  require is_reached(links, starts, from), has_link(links, from, to)
  claim is_reached(links, starts, to)

  prove every steps: Steps {
    if is_reached_in(links, starts, from, steps.count) { is_reached(links, starts, to) }
  } by {
    reached_after(links, starts, to, Steps { count: max(steps.count, 0) + 1 })
  }
}

spec fn is_closed(links: [List<Size>], starts: [Size], set: BitSet) -> Bool {
  (every start in starts { set.has(start) }) and every from: Int, to: Int {
    if set.has(from) and has_link(links, from, to) { set.has(to) }
  }
}

proof fn closed_set_has_all_reached(links: [List<Size>], starts: [Size], set: BitSet) {
  require is_closed(links, starts, set)
  claim every node: Int {
    if is_reached(links, starts, node) { set.has(node) }
  }

  prove every steps: Steps, node: Int {
    if is_reached_in(links, starts, node, steps.count) { set.has(node) }
  } by {
    closed_set_has_reached_in(links, starts, set, steps.count)
  }
}

proof fn closed_set_has_reached_in(links: [List<Size>], starts: [Size], set: BitSet, steps: Int) {
  require is_closed(links, starts, set)
  claim every node: Int {
    if is_reached_in(links, starts, node, steps) { set.has(node) }
  }

  if steps > 0 { closed_set_has_reached_in(links, starts, set, steps - 1) }
}

pub proof fn reach_is_closed(links: [List<Size>], starts: [Size]) {
  claim every start in starts { is_reached(links, starts, start) }
  claim every from: Int, to: Int {
    if is_reached(links, starts, from) and has_link(links, from, to) {
      is_reached(links, starts, to)
    }
  }

  prove every from: Int, to: Int {
    if is_reached(links, starts, from) and has_link(links, from, to) {
      is_reached(links, starts, to)
    }
  } by {
    link_extends_reach(links, starts, from, to)
  }
}

// How many numbers below `count` aren't in the set. A search ends because this keeps falling.
pub spec fn missing(set: BitSet, count: Int) -> Int {
  decreases count
  claim 0 <= result <= max(count, 0)

  if count <= 0 {
    0
  } else {
    missing(set, count - 1) + if is_in(set, count - 1) { 0 } else { 1 }
  }
}

pub proof fn fewer_are_missing(before: BitSet, after: BitSet, count: Int) {
  require every n: Int {
    if before.has(n) { after.has(n) }
  },
    count <= 1 << 56
  decreases count
  claim missing(after, count) <= missing(before, count)
  claim every n in 0..count {
    if after.has(n) and not before.has(n) { missing(after, count) < missing(before, count) }
  }

  if count > 0 { fewer_are_missing(before, after, count - 1) }
}
