// Which undersized chunks are merged, and who pays for it.

import chunkplan { Node, Options, plan }
import ./sketch { abc, load_lists, merged, sketch }

// Only icon is small, and c is the one entry that has no use for it.
const shared_icon: List<Text> = ["a 50 ui icon", "b 50 ui icon", "c 50 ui", "ui 50", "icon 3"]
const icon_apart: List<Text> = ["a: [a] [icon] [ui]", "b: [b] [icon] [ui]", "c: [c] [ui]"]
const icon_merged: List<Text> = ["a: [a] [icon ui]", "b: [b] [icon ui]", "c: [c] [icon ui] +3"]

test "a merge may use all of an allowance, and no more" {
  expect merged(shared_icon, abc, 10, 3) == icon_merged
  expect merged(shared_icon, abc, 10, 2) == icon_apart
}

test "a chunk of just the least size isn't undersized" {
  expect merged(shared_icon, abc, 3, 1000) == icon_apart
  expect merged(shared_icon, abc, 4, 1000) == icon_merged
}

test "an entry's own allowance takes the place of the general one, whether it's less or more" {
  strict = Options { min_chunk_size: 10, allowance: 3, allowances: Map.of_pairs([("c", 2)]) }
  planned = plan(sketch(shared_icon), abc, strict)
  expect load_lists(planned) == icon_apart
  expect planned.entries.map(entry => entry.allowance) == [3, 3, 2]

  generous = Options { min_chunk_size: 10, allowances: Map.of_pairs([("c", 3)]) }
  expect load_lists(plan(sketch(shared_icon), abc, generous)) == icon_merged
}

test "merges add up against an allowance, and the smallest chunk goes first" {
  lines: List<Text> = ["main 50 ~a ~b", "a 4", "b 3"]
  strict_pages = Options { min_chunk_size: 10, allowances: Map.of_pairs([("main", 6)]) }
  expect load_lists(plan(sketch(lines), ["main"], strict_pages))
    == ["a: [a]", "b:", "main: [b main] +3"]
  expect merged(lines, ["main"], 10, 7) == ["a:", "b:", "main: [a b main] +7"]
}

test "the partner with the least charge over all entries is chosen" {
  // With wide, c and d would pay 2 each. With narrow, only c does.
  lines: List<Text> = [
    "a 50 dot narrow wide",
    "b 50 dot narrow wide",
    "c 50 narrow wide",
    "d 50 wide",
    "dot 2",
    "narrow 20",
    "wide 90",
  ]

  expect merged(lines, ["a", "b", "c", "d"], 10, 1000) == [
    "a: [a] [dot narrow] [wide]",
    "b: [b] [dot narrow] [wide]",
    "c: [c] [dot narrow] [wide] +2",
    "d: [d] [wide]",
  ]
}

test "the charge of a merge is what the loaders of both chunks pay, added up" {
  // With bar, a would pay 6 and b 4, which is 10. With c's own chunk, only a pays, and that's 8.
  lines: List<Text> = ["a 50 dot", "b 50 bar", "c 8 dot bar", "dot 4", "bar 6"]
  expect merged(lines, abc, 5, 10) == ["a: [a] [c dot] +8", "b: [b] [bar]", "c: [bar] [c dot]"]
}

test "of two partners with the same charge, the larger is chosen" {
  lines: List<Text> = ["a 2 left right", "b 50 left", "c 50 right", "left 20", "right 30"]
  expect merged(lines, abc, 10, 2)
    == ["a: [a right] [left]", "b: [b] [left]", "c: [a right] [c] +2"]
}

test "a tie for a turn goes to the earlier chunk" {
  expect merged(["main 50 ~b ~a", "b 3", "a 3"], ["main"], 10, 3)
    == ["a:", "b: [b]", "main: [a main] +3"]
}

test "a tie between partners of the same charge and size goes to the earlier chunk" {
  lines: List<Text> = ["a 2 left right", "b 50 left", "c 50 right", "left 20", "right 20"]
  expect merged(lines, abc, 10, 2)
    == ["a: [a left] [right]", "b: [a left] [b] +2", "c: [c] [right]"]
}

test "small chunks go on merging until they're large enough" {
  expect merged(["a 4 ~b", "b 4 ~c", "c 4 ~d", "d 50"], ["a"], 10, 1000)
    == ["a: [a b c] +8", "b:", "c:", "d: [d]"]
}

test "a node of no size is merged into its opener's chunk with no allowance" {
  expect merged(["main 50 ~tip", "tip 0"], ["main"], 1, 0) == ["main: [main tip]", "tip:"]
}

test "an entry stops loading a merged chunk that each of its routes has loaded" {
  lines: List<Text> = ["a 2 ~tip", "b 2 ~tip", "c 50 a b", "tip 3"]
  expect merged(lines, abc, 10, 5)
    == ["a: [a b tip] +5", "b: [a b tip] +5", "c: [a b tip] [c] +3", "tip:"]
}

test "an entry gets its room back when it stops loading a chunk" {
  // First p and q merge, and q pays 1. That chunk then joins core, so q can afford all of r.
  lines: List<Text> = [
    "a 50 core", "b 50 core", "c 50 core", "core 50 ~q", "p 1", "q 1 lib ~p", "r 3 lib", "lib 50",
  ]

  options = Options { min_chunk_size: 10, allowance: 3, allowances: Map.of_pairs([("r", 0)]) }
  expect load_lists(plan(sketch(lines), ["a", "b", "c", "r"], options)) == [
    "a: [a] [core p q] +2",
    "b: [b] [core p q] +2",
    "c: [c] [core p q] +2",
    "p:",
    "q: [lib r] +3",
    "r: [lib r]",
  ]
}

test "sizes and allowances near the largest Int don't overflow" {
  third = Int.max_value() / 3
  nodes = sketch([
    "a 0 x",
    "b 0 x",
    "c 0 x",
    "d 0 x",
    "e {third}",
    "f {third}",
    "x {third}",
    "all 0 e f x",
  ])
  options = Options { min_chunk_size: Int.max_value(), allowance: Int.max_value() }
  planned = plan(nodes, ["a", "b", "c", "d", "e", "f", "all"], options)
  expect planned.chunks.map(chunk => chunk.size) == [3 * third]
  expect planned.entries.all(
    entry => entry.extra == if entry.name == "all" { 0 } else { 2 * third }
  )
}

test "a merge is passed over if an entry can't afford its charge, though it would pay nothing" {
  nodes = sketch(["w 50 a b", "x 50 a ~e", "y 50 b ~e", "z 50 b", "e 50 a", "a 2", "b 5"])
  var options = Options { min_chunk_size: 3, allowance: 5 }
  expect load_lists(plan(nodes, ["w", "x", "y", "z"], options))
    == ["e: [e]", "w: [a b] [w]", "x: [a b] [x] +5", "y: [a b] [y] +2", "z: [a b] [z] +2"]

  options.allowances["e"] = 0
  expect load_lists(plan(nodes, ["w", "x", "y", "z"], options))
    == ["e: [a] [e]", "w: [a] [b] [w]", "x: [a] [x]", "y: [b] [y]", "z: [b] [z]"]
}

test "the partner with the least charge is chosen, though another would add less extra weight" {
  // Joining a to b would add 9, and not 11. But it's charged 19, as if e and f would still load it.
  lines: List<Text> = [
    "v 50 a b w", "x 50 a ~e ~f", "y 50 b ~e ~f", "z 50 b", "e 50 a", "f 50 a", "a 2", "b 5", "w 3",
  ]

  expect merged(lines, ["v", "w", "x", "y", "z"], 3, 10) == [
    "e: [a w] [e] +3",
    "f: [a w] [f] +3",
    "v: [a w] [b] [v]",
    "w: [a w] +2",
    "x: [a w] [x] +3",
    "y: [b] [y]",
    "z: [b] [z]",
  ]
}

test "each entry on a route may use all of its own allowance" {
  lines: List<Text> = ["a 50 ~b ~x", "b 50 ~c ~y", "c 50 ~z", "x 5", "y 5", "z 5"]
  expect merged(lines, ["a"], 10, 5)
    == ["a: [a x] +5", "b: [b y] +5", "c: [c z] +5", "x:", "y:", "z:"]
}

// The rest show which merges help.

test "unrelated pages aren't merged" {
  expect merged(["a 4", "b 900"], ["a", "b"], 10, 1000) == ["a: [a]", "b: [b]"]

  reports = List.filled_by(60, n => "report{n}")
  nodes = List.filled_by(60, n => Node { name: reports[n], size: 2_000 + 300 * n })
  options = Options { min_chunk_size: 20_000, allowance: 20_000 }
  expect plan(nodes, reports, options).chunks == plan(nodes, reports).chunks
}

test "a merge that doesn't help isn't made, even if it costs nothing" {
  expect merged(["a 0", "b 0"], ["a", "b"], 1, 0) == ["a: [a]", "b: [b]"]
}

test "a merge helps an entry that loads one chunk, and is certain to have the other" {
  options = Options { min_chunk_size: 10, allowance: 5, allowances: Map.of_pairs([("sec", 0)]) }
  expect load_lists(plan(sketch(["main 50 ~sec", "sec 40 ~tip", "tip 3"]), ["main"], options))
    == ["main: [main tip] +3", "sec: [sec]", "tip:"]

  // Here the undersized chunk is the one that's certain.
  expect merged(["main 3 ~page", "page 50"], ["main"], 10, 50) == ["main: [main page] +50", "page:"]
}

test "two pages aren't merged just because one entry opens both" {
  options = Options { min_chunk_size: 10, allowance: 10, allowances: Map.of_pairs([("main", 0)]) }
  expect load_lists(plan(sketch(["main 50 ~p ~q", "p 4", "q 3"]), ["main"], options))
    == ["main: [main]", "p: [p]", "q: [q]"]
}

test "an unrelated page doesn't get in the way of a merge that helps" {
  lines: List<Text> = ["a 50 ui dot", "b 50 ui dot", "c 50 ui", "d 50 ui", "w 1", "ui 50", "dot 5"]
  expect merged(lines, ["a", "b", "c", "d", "w"], 10, 5)
    == ["a: [a] [dot ui]", "b: [b] [dot ui]", "c: [c] [dot ui] +5", "d: [d] [dot ui] +5", "w: [w]"]
}

test "it isn't enough to be certain of the joined chunk, but of neither part" {
  lines: List<Text> = ["x 50 a ~e", "y 50 b ~e", "z 50 b", "e 50 a", "a 2", "b 5"]
  expect merged(lines, ["x", "y", "z"], 3, 5)
    == ["e: [a] [e]", "x: [a] [x]", "y: [b] [y]", "z: [b] [z]"]
}

test "whether a merge helps is judged after the merges so far" {
  lines: List<Text> = ["a 50 x", "b 50 x y", "c 50 y z", "d 50 z", "x 2", "y 3", "z 4"]
  expect merged(lines, ["a", "b", "c", "d"], 10, 10)
    == ["a: [a] [x y z] +7", "b: [b] [x y z] +4", "c: [c] [x y z] +2", "d: [d] [x y z] +5"]
}

test "a chunk that had no partner joins one that a later merge makes certain" {
  // At its first turn, tip is certain of neither a nor b.
  lines: List<Text> = ["a 2 ~tip", "b 2 ~tip", "c 50 a b", "tip 1"]
  expect merged(lines, abc, 10, 3)
    == ["a: [a b tip] +3", "b: [a b tip] +3", "c: [a b tip] [c] +1", "tip:"]
}
