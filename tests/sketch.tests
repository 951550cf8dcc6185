// Short ways to write graphs and plans in tests.

import chunkplan { Node, Options, Plan }
import random

pub const abc: List<Text> = ["a", "b", "c"]

// Reads a node from each line. "main 10 util ~page" has the size 10, an immediate link to util and
// a deferred link to page. "css 4 !" is eager.
pub fn sketch(lines: [Str]) -> List<Node> {
  lines.map(line => {
    words = line.words().list()
    links = words[2..].filter(word => word != "!")
    Node {
      name: words[0],
      size: words[1].to_int() else panic("a node's second word is its size"),
      immediate: links.filter(link => not link.starts_with("~")).map(link => "{link}"),
      deferred: links.filter(link => link.starts_with("~")).map(link => "{link[1..]}"),
      is_eager: words.has("!"),
    }
  })
}

// Returns the same nodes, with anything from a few to about half of them marked as eager.
pub fn with_some_eager(edit rng: random.Rng, nodes: [Node]) -> List<Node> {
  rarity = 2 + rng.below(8)
  nodes.map(node => Node { ..node, is_eager: rng.below(rarity) == 0 })
}

// Writes each entry's load list, as in "page: [chart page] [util] +5", where 5 is the extra weight.
// An eager chunk is written "[css page]!".
pub fn load_lists(plan: Plan) -> List<Text> {
  plan.entries.map(entry => {
    var line = "{entry.name}:"
    for chunk in entry.loads {
      line.add(" [{plan.chunks[chunk].nodes.join(" ")}]")
      if plan.chunks[chunk].is_eager { line.add("!") }
    }

    if entry.extra > 0 { line.add(" +{entry.extra}") }
    line
  })
}

// Plans a sketch with merging on, and writes its load lists.
pub fn merged(
  lines: [Text],
  entry_points: [Text],
  min_chunk_size: Size,
  allowance: Size,
) -> List<Text> {
  load_lists(chunkplan.plan(sketch(lines), entry_points, Options { min_chunk_size, allowance }))
}
