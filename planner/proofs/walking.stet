// What stays true as a walk goes on.

part of walking

spec fn links_left(links: [List<Size>], path: [Visit]) -> Int {
  visit = path.last() else return 0
  if visit.node < links.size { max(links[visit.node].size - visit.followed, 0) } else { 0 }
}

// Each node that the walk has come to is either on its path or listed, and only once.
spec fn is_seen_once(seen: BitSet, path: [Visit], listed: [Size]) -> Bool {
  path.all_distinct(visit => visit.node)
    and listed.all_distinct(node => node)
    and (every visit in path {
      seen.has(visit.node) and every node in listed { node != visit.node }
    })
    and (every node in listed { seen.has(node) })
    and every node: Int {
      if seen.has(node) {
        (any visit in path { visit.node == node }) or any done in listed { done == node }
      }
    }
}

// The walk has come to the wanted end of each link that it has followed.
spec fn are_followed(
  links: [List<Size>],
  wanted: BitSet,
  seen: BitSet,
  path: [Visit],
  listed: [Size],
) -> Bool {
  (every visit in path {
    visit.node < links.size and every at, to in links[visit.node] {
      if at < visit.followed and wanted.has(to) { seen.has(to) }
    }
  })
    and every from in listed {
      from < links.size and every to in links[from] {
        if wanted.has(to) { seen.has(to) }
      }
    }
}

// Each node on the path leads to all the later ones.
spec fn leads_on(links: [List<Size>], path: [Visit]) -> Bool {
  every later, visit in path {
    every at in 0..later { is_reached(links, [path[at].node], visit.node) }
  }
}

// If a listed node links to one that's still on the path, that one leads back to it.
spec fn leads_back(links: [List<Size>], path: [Visit], listed: [Size]) -> Bool {
  every visit in path {
    every from in listed {
      if has_link(links, from, visit.node) { is_reached(links, [visit.node], from) }
    }
  }
}

proof fn path_leads_to_target(links: [List<Size>], path: [Visit], target: Size) {
  require leads_on(links, path), path.size > 0, has_link(links, path[path.size - 1].node, target)
  claim every visit in path { is_reached(links, [visit.node], target) } by {
    reach_is_closed(links, [visit.node])
  }
}
