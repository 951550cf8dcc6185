// Which nodes share a chunk, and which chunks each entry loads.

import chunkplan { Chunk, EntryPlan, Plan, plan }
import ./sketch { load_lists, sketch }

test "nodes that the same entries need share a chunk" {
  nodes = sketch(["shop 1 cart ui", "admin 2 ui", "cart 4", "ui 8 font", "font 16", "old 32 ui"])
  expect plan(nodes, ["shop", "admin"]) == Plan {
    chunks: [
      Chunk { nodes: ["admin"], size: 2 },
      Chunk { nodes: ["cart", "shop"], size: 5 },
      Chunk { nodes: ["font", "ui"], size: 24 },
    ],
    entries: [
      EntryPlan {
        name: "admin",
        is_deferred: false,
        loads: [0, 2],
        size: 26,
        extra: 0,
        allowance: 0,
      },
      EntryPlan {
        name: "shop",
        is_deferred: false,
        loads: [1, 2],
        size: 29,
        extra: 0,
        allowance: 0,
      },
    ],
    unreached: ["old"],
  }
}

test "a deferred link makes an entry, unless nothing reaches the link" {
  planned = plan(sketch(["main 1 ~page", "page 1 chart", "chart 1", "old 1 ~chart"]), ["main"])
  expect load_lists(planned) == ["main: [main]", "page: [chart page]"]
  expect planned.entry("page")?.is_deferred == true
  expect planned.entry("chart") is none
}

test "entries on a cycle of immediate links load one chunk" {
  nodes = sketch(["a 1 b", "b 1 c", "c 1 a"])
  expect load_lists(plan(nodes, ["a", "b"])) == ["a: [a b c]", "b: [a b c]"]
}

test "a repeated link or entry point counts once" {
  nodes = sketch(["a 1 a b b ~c ~c", "b 1", "c 1"])
  expect load_lists(plan(nodes, ["a", "a"])) == ["a: [a b]", "c: [c]"]
}
