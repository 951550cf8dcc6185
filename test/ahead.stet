// Gets every ahead list of applications with 4,000 entries, and fails if that's slow.

import chunkplan { Node, Plan, ahead_lists }
import random
import ./graphs { draw_shared, link_as_tree, link_by_menu, popular_shared, timed }

const page_count = 4_000

// The slowest shape takes about 5 seconds. This leaves room for a slow or busy machine.
const most_time = 45s

// Each page draws on 20,000 shared nodes, some of which are popular. Nothing opens the pages yet.
fn shared_libraries(pages: [Text]) -> List<Node> {
  var rng = random.new(1)
  nodes = pages.map(name => Node {
    name,
    size: 1 + rng.below(20_000),
    immediate: List.filled_by(20, _ => draw_shared(edit rng, 20_000)),
  })

  nodes + popular_shared(edit rng, 20_000)
}

// Each page needs the libraries of all the pages before it, so the load lists are long.
fn nested_libraries(pages: [Text]) -> List<Node> {
  List.filled_by(page_count, n => Node { name: pages[n], size: 5, immediate: ["lib{n}"] })
    + List.filled_by(page_count, n => Node {
      name: "lib{n}",
      size: 3,
      immediate: ["lib{max(n - 1, 0)}"],
    })
}

// Returns the plan, and the length of each page's ahead list when there's room for everything.
fn list_everything(nodes: [Node], pages: [Text]) -> (Plan, List<Size>) {
  lists = ahead_lists(nodes, pages[..1])
  lengths = pages.map(page => {
    list = lists.get(page, Int.max_value()) else panic("a page has no ahead list")
    Size(list.size)
  })

  (lists.plan, lengths)
}

// Each page opens all the others, so it lists every chunk but its own and the first page's.
fn check_with_menu(shape: Str, take nodes: List<Node>, pages: [Text]) {
  link_by_menu(edit nodes, page_count)
  (plan, lengths) = timed(shape, () => list_everything(nodes, pages), most_time)
  for n, page in pages {
    had = Set.of(loads_of(plan, page) + loads_of(plan, pages[0]))
    if lengths[n] != plan.chunks.size - had.size { panic("{page} lists the wrong chunks") }
  }
}

fn loads_of(plan: Plan, page: Str) -> List<Size> {
  (plan.entry(page) else panic("{page} has no plan")).loads
}

fn main() {
  pages = List.filled_by(page_count, n => "page{n}")
  nodes = shared_libraries(pages)
  check_with_menu("a menu on every page", nodes, pages)
  check_with_menu("a menu, and nested libraries", nested_libraries(pages), pages)

  var tree = copy nodes
  link_as_tree(edit tree[..page_count], 8)
  (_, lengths) = timed("a tree of pages", () => list_everything(tree, pages), most_time)
  for n, length in lengths {
    if (length == 0) != tree[n].deferred.is_empty() { panic("{pages[n]} lists the wrong chunks") }
  }
}
