// A depth-first walk, which lists each node after those that it links to, as far as cycles allow.
// It orders the run lists in running.stet, and the sweeps in needing.stet.

part proofs/walking

import bitset { BitSet }
import ./network { are_in_range, fewer_are_missing, has_link, is_reached, missing, reach_is_closed }

// A node that the walk is in the middle of, and how many of its links have been followed.
data Visit { node: Size, followed: Size }

// Whether each node comes after those that it links to, except those that lead back to it.
pub spec fn are_in_link_order(links: [List<Size>], nodes: [Size]) -> Bool {
  every later, to in nodes {
    every at in 0..later {
      if has_link(links, nodes[at], to) { is_reached(links, [to], nodes[at]) }
    }
  }
}

// Walks from each of `starts` in turn, and lists each node after following its links in order. It
// passes over a node that it has come to before, or that isn't wanted. It doesn't recurse, since a
// chain may be long.
internal fn walk(links: [List<Size>], starts: [Size], wanted: BitSet) -> List<Size> {
  proved require are_in_range(links, links.size), every start in starts { start < links.size }
  claim result.all_distinct(node => node) and are_in_link_order(links, result)
  claim every node in result { node < links.size and wanted.has(node) }
  claim every start in starts {
    if wanted.has(start) { result.has(start) }
  }

  claim every from in result {
    every to in links[from] {
      if wanted.has(to) { result.has(to) }
    }
  }

  var listed = List<Size>(), seen = BitSet.new(), path = List<Visit>(), started = 0
  loop {
    decreases (missing(seen, links.size), path.size, links_left(links, path), starts.size - started)
    invariant 0 <= started <= starts.size and is_seen_once(seen, path, listed)
    invariant every start in starts[..started] {
      if wanted.has(start) { seen.has(start) }
    }

    invariant every node: Int {
      if seen.has(node) { 0 <= node < links.size and wanted.has(node) }
    }

    invariant are_followed(links, wanted, seen, path, listed)
    invariant leads_on(links, path) and leads_back(links, path, listed)

    // A link to a node that's listed later was a link back into the path.
    invariant are_in_link_order(links, listed)

    spec before = seen
    if path.last() is some(visit) {
      if links[visit.node].get(visit.followed) is some(target) {
        proof path_leads_to_target(links, path, target)
        path[path.size - 1].followed += 1
        if wanted.has(target) and seen.add(target) {
          path.push(Visit { node: target, followed: 0 })
        }
      } else {
        listed.push(visit.node)
        path.truncate(path.size - 1)
      }
    } else {
      start = starts.get(started) else return listed
      started += 1
      if wanted.has(start) and seen.add(start) { path.push(Visit { node: start, followed: 0 }) }
    }

    proof fewer_are_missing(before, seen, links.size)
  }
}
