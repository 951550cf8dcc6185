// Plans a small shop's chunks, first without merging and then with it.

import chunkplan { Node, Options, Plan }

// The sizes are in kilobytes.
fn shop() -> List<Node> {
  [
    Node { name: "home", size: 30, immediate: ["widgets"], deferred: ["product", "help"] },
    Node { name: "product", size: 40, immediate: ["widgets", "prices"], deferred: ["checkout"] },
    Node { name: "checkout", size: 50, immediate: ["widgets", "prices", "forms"] },
    Node { name: "help", size: 3, immediate: ["widgets"] },
    Node { name: "admin", size: 60, immediate: ["widgets", "prices", "forms"] },
    Node { name: "widgets", size: 80 },
    Node { name: "forms", size: 25 },
    Node { name: "prices", size: 2 },
    Node { name: "old_banner", size: 15, immediate: ["widgets"] },
  ]
}

fn print_plan(title: Str, plan: Plan) {
  Console.print("{title}: {plan.chunks.size} chunks")
  for entry in plan.entries {
    chunks = entry.loads.map(chunk => "[{plan.chunks[chunk].nodes.join(" ")}]")
    loads = if chunks.is_empty() { "nothing" } else { chunks.join(" ") }
    Console.print("  {entry.name} loads {loads}: {entry.size} kB, {entry.extra} kB extra")
  }

  Console.print("  Left out: {plan.unreached.join(", ")}")
}

fn main() {
  entry_points: List<Text> = ["home", "admin"]
  print_plan("Without merging", chunkplan.plan(shop(), entry_points))

  options = Options { min_chunk_size: 10, allowance: 5 }
  print_plan("With merging", chunkplan.plan(shop(), entry_points, options))
}
