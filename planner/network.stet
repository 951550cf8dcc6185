// The user's graph with its nodes numbered from 0, which is the form that the planner works on.

import bitset { BitSet }

pub type Weight = Int where it >= 0

// Each of the first three lists has an item for every node.
pub data Network {
  sizes: List<Weight>,
  immediate: List<List<Size>>,
  deferred: List<List<Size>>,
  starts: List<Size>,  // The entry points, which can be opened with nothing loaded.
}

// Returns the nodes that the entry points reach, by links of either kind.
pub fn Network.needed(self) -> BitSet {
  reached(List.filled_by(@sizes.size, node => @immediate[node] + @deferred[node]), @starts)
}

// Returns the nodes that any of `sources` has a deferred link to.
pub fn Network.deferred_targets(self, sources: BitSet) -> BitSet {
  var targets = BitSet.new()
  for source in sources.list() {
    for target in @deferred[source] { targets.add(target) }
  }

  targets
}

// Returns `starts` and all that they lead to.
pub fn reached(links: [List<Size>], starts: [Size]) -> BitSet {
  var found = BitSet.of(starts), waiting = copy starts
  while waiting.pop() is some(node) {
    for target in links[node] {
      if found.add(target) { waiting.push(target) }
    }
  }

  found
}
