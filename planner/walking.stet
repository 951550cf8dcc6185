// Puts nodes in the order to run them in.

import bitset { BitSet }
import ./network { are_in_range }

// A node that the walk is in the middle of, and how many of its links have been followed.
data Visit { node: Size, followed: Size }

// Walks from `start`, and lists each node after following its links in order. It passes over a node
// that it has come to before, or that isn't wanted. It doesn't recurse, since a chain may be long.
pub fn walk(links: [List<Size>], start: Size, wanted: BitSet) -> List<Size> {
  proved require are_in_range(links, links.size), start < links.size

  if not wanted.has(start) { return [] }

  var listed = List<Size>(), seen = BitSet.of([start])
  var path: List<Visit> = [Visit { node: start, followed: 0 }]
  while path.pop() is some(visit) {
    if links[visit.node].get(visit.followed) is some(target) {
      path.push(Visit { ..visit, followed: visit.followed + 1 })
      if wanted.has(target) and seen.add(target) { path.push(Visit { node: target, followed: 0 }) }
    } else {
      listed.push(visit.node)
    }
  }

  listed
}
