// Checks that following the routes never costs much more than having that many entries does. Each
// application is timed against the same screens as separate pages, so a slow machine can pass too.

import chunkplan { Node, plan }

const screen_count = 12_000

// How many times as long as separate pages an application may take.
const most_slowdown = 8

fn screens() -> List<Node> {
  List.filled_by(screen_count, n => Node { name: "screen{n}", size: 1 })
}

fn names(nodes: [Node]) -> List<Text> { nodes.map(node => node.name) }

fn chain() -> List<Node> {
  var nodes = screens()
  for n in 1..screen_count { nodes[n - 1].deferred.push("screen{n}") }
  nodes
}

fn shared_menu() -> List<Node> {
  var nodes = screens()
  for edit node in nodes { node.immediate.push("menu") }
  nodes + [Node { name: "menu", size: 1, deferred: names(nodes) }]
}

fn time_to_plan(nodes: [Node], entry_points: [Text]) -> Duration {
  started = Clock.monotonic()
  if plan(nodes, entry_points).entries.size != screen_count { panic("a screen has no plan") }
  Clock.monotonic() - started
}

// Other work on the machine can slow any one run, so this tries three times.
fn keeps_pace(shape: Str, nodes: [Node]) -> Bool {
  pages = screens()
  for _ in 0..3 {
    as_pages = time_to_plan(pages, names(pages))
    with_routes = time_to_plan(nodes, ["screen0"])
    Log.line("{shape}: {with_routes}, and {as_pages} as separate pages")
    if with_routes <= as_pages * most_slowdown { return true }
  }

  false
}

fn main() {
  verdicts = [keeps_pace("a chain of levels", chain()), keeps_pace("a shared menu", shared_menu())]
  if verdicts.has(false) { panic("following the routes took too long") }
}
