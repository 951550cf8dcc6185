// Gets every ahead list of applications with 4,000 entries, and fails if that's slow.

import chunkplan { Node, Plan, ahead_lists }
import random

const page_count = 4_000

// The slowest shape takes about 5 seconds. This leaves room for a slow or busy machine.
const most_time = 45s

// Each page draws on 20,000 shared nodes, some of which are popular. Nothing opens the pages yet.
fn shared_libraries(pages: [Text]) -> List<Node> {
  var rng = random.new(1)
  var nodes = pages.map(name => Node {
    name,
    size: 1 + rng.below(20_000),
    immediate: List.filled_by(20, _ => shared(edit rng, 20_000)),
  })

  for n in 0..20_000 {
    immediate = List.filled_by(if n == 0 { 0 } else { 2 }, _ => shared(edit rng, n))
    nodes.push(Node { name: "shared{n}", size: 1 + rng.below(4_000), immediate })
  }

  nodes
}

fn shared(edit rng: random.Rng, below: Size) -> Text { "shared{rng.below(1 + rng.below(below))}" }

// Each page needs the libraries of all the pages before it, so the load lists are long.
fn nested_libraries(pages: [Text]) -> List<Node> {
  List.filled_by(page_count, n => Node { name: pages[n], size: 5, immediate: ["lib{n}"] })
    + List.filled_by(page_count, n => Node {
      name: "lib{n}",
      size: 3,
      immediate: ["lib{max(n - 1, 0)}"],
    })
}

// Returns the plan, and the length of each page's ahead list when there's room for everything.
fn timed(shape: Str, nodes: [Node], pages: [Text]) -> (Plan, List<Size>) {
  started = Clock.monotonic()
  lists = ahead_lists(nodes, pages[..1])
  prepared = Clock.monotonic()
  lengths = pages.map(page => {
    list = lists.get(page, Int.max_value()) else panic("a page has no ahead list")
    Size(list.size)
  })

  listing = Clock.monotonic() - prepared
  Log.line("{shape}: {prepared - started} to prepare, {listing} to list {lengths.sum()} chunks")
  if Clock.monotonic() - started > most_time { panic("{shape} is too slow") }
  (lists.plan, lengths)
}

// Each page opens all the others, so it lists every chunk but its own and the first page's.
fn timed_with_menu(shape: Str, nodes: [Node], pages: [Text]) {
  var linked = nodes + [Node { name: "menu", size: 100, deferred: pages }]
  for n in 0..page_count { linked[n].immediate.push("menu") }

  (plan, lengths) = timed(shape, linked, pages)
  for n, page in pages {
    had = Set.of(loads_of(plan, page) + loads_of(plan, pages[0]))
    if lengths[n] != plan.chunks.size - had.size { panic("{page} lists the wrong chunks") }
  }
}

fn loads_of(plan: Plan, page: Str) -> List<Size> {
  (plan.entry(page) else panic("{page} has no plan")).loads
}

fn main() {
  pages = List.filled_by(page_count, n => "page{n}")
  nodes = shared_libraries(pages)
  timed_with_menu("a menu on every page", nodes, pages)
  timed_with_menu("a menu, and nested libraries", nested_libraries(pages), pages)

  var tree = copy nodes
  for n in 1..page_count { tree[(n - 1) / 8].deferred.push(pages[n]) }
  (_, lengths) = timed("a tree of pages", tree, pages)
  for n, length in lengths {
    if (length == 0) != tree[n].deferred.is_empty() { panic("{pages[n]} lists the wrong chunks") }
  }
}
