// Gets the ahead lists of 4,000 pages for small budgets, and fails unless that's far quicker than
// listing all their candidates. Both are timed here, so a slow machine can pass too.

import chunkplan { AheadLists, Node, Weight, ahead_lists }
import random
import ./graphs { link_pages, mixed, names, pages_and_shared, timed }

const page_count = 4_000

fn list_of(lists: AheadLists, page: Size, budget: Weight) -> List<Size> {
  lists.get("page{page}", budget) else panic("a page has no ahead list")
}

// Times the lists of one page in 41.
fn time_to_list(lists: AheadLists, budget: Weight) -> Duration {
  started = Clock.monotonic()
  for page in 0..page_count by 41 { _ = list_of(lists, page, budget) }
  Clock.monotonic() - started
}

// Other work on the machine can slow any one run, so this tries three times.
fn expect_quick(lists: AheadLists, budget: Weight) {
  for _ in 0..3 {
    (taken, unlimited) = (time_to_list(lists, budget), time_to_list(lists, Int.max_value()))
    Log.line("a budget of {budget}: {taken}, and {unlimited} with no limit")
    if taken * 2 < unlimited { return }
  }

  panic("a small budget is too slow")
}

fn one_menu() {
  var rng = random.new(7), nodes = pages_and_shared(edit rng, page_count, 75, 0)
  entry_points = link_pages(edit rng, edit nodes, page_count, :by_menu)
  lists = timed("one menu", () => ahead_lists(nodes, entry_points))

  var print = u64(0)
  for page in 0..page_count {
    if not list_of(lists, page, 0).is_empty() { panic("a chunk is listed with no budget") }
    print = mixed(print, list_of(lists, page, 100_000))
  }

  // This is from when each list still sorted all its candidates.
  if print != 9_507_622_108_126_754_926 { panic("the lists have changed") }
  expect_quick(lists, 0)
  expect_quick(lists, 100_000)
}

// Each page has one of a few menus, which each leave out some pages, and may have a dialog of its
// own. So no two pages need have the same candidates.
fn drawn_menus(edit rng: random.Rng, menu_count: Size) {
  var nodes = pages_and_shared(edit rng, page_count, 50 + rng.below(50), 0)
  pages = names(nodes[..page_count])
  for menu in 0..menu_count {
    nodes.push(Node {
      name: "menu{menu}",
      size: 100,
      deferred: pages.filter(_ => rng.below(4) > 0),
    })
  }

  nodes[0].deferred.extend(pages)
  for page in 0..page_count {
    nodes[page].immediate.push("menu{rng.below(menu_count)}")
    if rng.below(10) == 0 {
      nodes[page].deferred.push("dialog{page}")
      nodes.push(Node { name: "dialog{page}", size: rng.below(100) })
    }
  }

  lists = timed("{menu_count} menus", () => ahead_lists(nodes, pages[..1]))
  for most in [1, 5_000, 500_000] { expect_quick(lists, rng.below(most)) }
}

fn main() {
  one_menu()

  var rng = random.new(1)
  for menu_count in [1, 4] { drawn_menus(edit rng, menu_count) }
}
