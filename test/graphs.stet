// What the scripts that time large graphs share.

import chunkplan { Node, Plan, Problem }
import random

// Most of the work that's timed takes a few seconds. The default leaves room for a slow or busy
// machine.
pub fn timed<T>(shape: Str, work: fn() -> T fails Problem, most_time: Duration = 25s) -> T
    fails Problem {
  started = Clock.monotonic()
  answer = work()
  taken = Clock.monotonic() - started
  Log.line("{shape}: {taken}")
  if taken > most_time { panic("{shape} is too slow") }
  answer
}

pub fn numbered(prefix: Str, count: Size, size: Size) -> List<Node> {
  List.filled_by(count, n => Node { name: "{prefix}{n}", size })
}

pub fn names(nodes: [Node]) -> List<Text> { nodes.map(node => node.name) }

// The plain planner is too slow for these graphs. So `wanted` is the fingerprint of the plan that
// was made when the planner still took no shortcuts, and judged every partner.
pub fn expect_plan(plan: Plan, chunk_count: Size, wanted: u64) {
  var print = u64(0)
  for chunk in plan.chunks {
    print = mixed(print, chunk.nodes.join(" ").bytes.map(byte => Size(byte)))
  }

  for entry in plan.entries { print = mixed(print, entry.loads) }

  if plan.chunks.size != chunk_count or print != wanted {
    Log.line("{plan.chunks.size} chunks, with the fingerprint {print}")
    panic("the plan has changed")
  }
}

// Adds a list to a fingerprint.
pub fn mixed(print: u64, numbers: [Size]) -> u64 {
  var next = print
  for number in numbers { next = (next ^ u64(number)) *% 1_099_511_628_211 }
  next +% 1
}

// How the pages of an application open each other.
pub type Opening = separate | from_home | by_menu | as_tree | as_web

// Links the pages, which are the first nodes, and returns the entry points.
pub fn link_pages(
  edit rng: random.Rng,
  edit nodes: List<Node>,
  page_count: Size,
  opening: Opening,
) -> List<Text> {
  pages = names(nodes[..page_count])
  match opening {
    :separate => return pages
    :from_home => nodes[0].deferred.extend(pages)
    :by_menu => link_by_menu(edit nodes, page_count)
    :as_tree => link_as_tree(edit nodes[..page_count], 2 + rng.below(15))
    :as_web => {
      for n in 1..page_count {
        nodes[rng.below(n)].deferred.push(pages[n])
        nodes[n].deferred.push(pages[rng.below(page_count)])
      }
    }
  }

  [pages[0]]
}

// Adds a menu that opens all the pages, which are the first nodes, and that each of them needs.
pub fn link_by_menu(edit nodes: List<Node>, page_count: Size, menu_size: Size = 100) {
  for edit page in nodes[..page_count] { page.immediate.push("menu") }
  nodes.push(Node { name: "menu", size: menu_size, deferred: names(nodes[..page_count]) })
}

// Has each page open up to `width` later ones. A width of 1 makes a chain.
pub fn link_as_tree(edit pages: [Node], width: Size) {
  page_names = names(pages)
  for n in 1..pages.size { pages[(n - 1) / width].deferred.push(page_names[n]) }
}

// Pages of size 500, followed by shared nodes of drawn sizes. Each page needs `needs` of those, and
// each of those but the first needs `links` earlier ones.
pub fn pages_and_shared(
  edit rng: random.Rng,
  page_count: Size,
  needs: Size,
  links: Size,
) -> List<Node> {
  shared_count = 100_000 - page_count
  var nodes = numbered("page", page_count, 500)
  for edit page in nodes {
    page.immediate = List.filled_by(needs, _ => "shared{rng.below(shared_count)}")
  }

  for n in 0..shared_count {
    immediate = List.filled_by(if n == 0 { 0 } else { links }, _ => "shared{rng.below(n)}")
    nodes.push(Node { name: "shared{n}", size: 1 + rng.below(4_000), immediate })
  }

  nodes
}

// Names one of the first `count` shared nodes. The earlier ones are more popular.
pub fn draw_shared(edit rng: random.Rng, count: Size) -> Text {
  "shared{rng.below(1 + rng.below(count))}"
}

// Shared nodes of drawn sizes. Each but the first needs two earlier ones, often popular ones.
pub fn popular_shared(edit rng: random.Rng, count: Size) -> List<Node> {
  List.filled_by(count, n => {
    immediate = List.filled_by(if n == 0 { 0 } else { 2 }, _ => draw_shared(edit rng, n))
    Node { name: "shared{n}", size: 1 + rng.below(4_000), immediate }
  })
}
