// Plans pages whose shared nodes open dialogs, and fails if that's slow.

import chunkplan { Node, ahead_lists, plan, run_lists }
import random
import ./graphs { expect_plan, names, numbered, timed }

const shared_count = 98_000

// Each page needs 50 shared nodes, which lead to thousands more. Every fifth of those opens some of
// the dialogs. Nothing opens the pages yet.
fn application(
  edit rng: random.Rng,
  take pages: List<Node>,
  dialogs: [Node],
  opened: Size,
) -> List<Node> {
  for edit page in pages {
    page.immediate = List.filled_by(50, _ => "shared{rng.below(shared_count)}")
  }

  var shared = numbered("shared", shared_count, 100), dialog_names = names(dialogs)
  for n, edit node in shared {
    if n > 0 {
      node.immediate = List.filled_by(4, _ => "shared{rng.below(1 + rng.below(n))}")
    }

    if n % 5 == 0 {
      rng.shuffle(edit dialog_names)
      node.deferred = copy dialog_names[..opened]
    }
  }

  pages + shared + dialogs
}

fn eight_dialogs_each() {
  var rng = random.new(6), pages = numbered("page", 1_800, 100)
  for n in 1..pages.size { pages[(n - 1) / 8].deferred.push("page{n}") }
  nodes = application(edit rng, pages, numbered("dialog", 200, 100), 8)

  expect_plan(
    timed("eight dialogs each", () => plan(nodes, ["page0"])),
    53_731,
    11_492_264_913_042_056_820,
  )
  _ = timed("its run lists", () => run_lists(nodes, ["page0"]))
  _ = timed("its ahead lists", () => ahead_lists(nodes, ["page0"]))
}

fn main() { eight_dialogs_each() }
