// Plans pages whose shared nodes open dialogs, and fails if that's slow.

import chunkplan { Node, ahead_lists, plan, run_lists }
import random
import ./graphs {
  Opening, draw_shared, expect_plan, link_as_tree, link_pages, names, numbered, timed,
}

const shared_count = 98_000

// Each page needs 50 shared nodes, which lead to thousands more. Every fifth of those opens some of
// the dialogs. Nothing opens the pages yet.
fn application(
  edit rng: random.Rng,
  take pages: List<Node>,
  dialogs: [Node],
  opened: Size,
) -> List<Node> {
  for edit page in pages {
    page.immediate = List.filled_by(50, _ => "shared{rng.below(shared_count)}")
  }

  var shared = numbered("shared", shared_count, 100), dialog_names = names(dialogs)
  for n, edit node in shared {
    if n > 0 {
      node.immediate = List.filled_by(4, _ => draw_shared(edit rng, n))
    }

    if n % 5 == 0 {
      rng.shuffle(edit dialog_names)
      node.deferred = copy dialog_names[..opened]
    }
  }

  pages + shared + dialogs
}

fn eight_dialogs_each() {
  var rng = random.new(6), pages = numbered("page", 1_800, 100)
  link_as_tree(edit pages, 8)
  nodes = application(edit rng, pages, numbered("dialog", 200, 100), 8)

  expect_plan(
    timed("eight dialogs each", () => plan(nodes, ["page0"])),
    53_731,
    11_492_264_913_042_056_820,
  )
  _ = timed("its run lists", () => run_lists(nodes, ["page0"]))
  _ = timed("its ahead lists", () => ahead_lists(nodes, ["page0"]))
}

// The dialogs' names may sort before the pages' or after them.
fn drawn_dialogs(edit rng: random.Rng, opening: Opening) {
  page_count = 1_500 + rng.below(1_000)
  dialogs = numbered(if rng.below(2) == 0 { "dialog" } else { "sheet" }, 100 + rng.below(900), 100)
  opened = 1 + rng.below(60)
  var nodes = application(edit rng, numbered("page", page_count, 100), dialogs, opened)
  entry_points = link_pages(edit rng, edit nodes, page_count, opening)

  shape = "{page_count} pages {opening.name}, and {opened} of {dialogs.size} dialogs each"
  _ = timed(shape, () => plan(nodes, entry_points))
}

fn main() {
  eight_dialogs_each()

  var rng = random.new(1)
  for opening in Opening.all { drawn_dialogs(edit rng, opening) }
}
