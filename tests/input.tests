// What's accepted as a graph, and which of its nodes are reached.

import chunkplan { BrokenLink, Node, Options, Problem, plan }

test "nodes that no entry reaches are listed, even if they link to ones that are" {
  nodes = [
    Node { name: "old", size: 1, immediate: ["util"], deferred: ["lost"] },
    Node { name: "main", size: 1, deferred: ["page"] },
    Node { name: "page", size: 1, immediate: ["util"] },
    Node { name: "util", size: 1, immediate: ["page"] },
    Node { name: "lost", size: 1, immediate: ["old"] },
  ]

  expect plan(nodes, ["main"]).unreached == ["lost", "old"]
}

test "with no entry points, nothing is reached" {
  expect plan([], []).unreached == []
  expect plan([Node { name: "a", size: 1 }], []).unreached == ["a"]
}

test "names are compared and ordered by their bytes, and one may be empty" {
  names: List<Text> = ["é", "a", "", "e\u{301}", "B", "a "]
  nodes = names.map(name => Node { name, size: 1 })
  expect plan(nodes, []).unreached == ["", "B", "a", "a ", "e\u{301}", "é"]
  expect plan(nodes, ["é", ""]).entries.map(entry => entry.name) == ["", "é"]
}

test "a name can only be used once" {
  nodes = [Node { name: "a", size: 1 }, Node { name: "b", size: 1 }, Node { name: "a", size: 1 }]
  expect plan(nodes, ["b"]) fails :duplicate_node("a")
}

test "a link has to lead to a node, even if nothing reaches it" {
  node = each(
    Node { name: "a", size: 1, immediate: ["b"] },
    Node { name: "a", size: 1, deferred: ["b"] },
  )

  expect plan([node], []) fails :broken_link(BrokenLink { from: "a", to: "b" })
}

test "of several faults, a refusal names one, by the input's order" {
  a = Node { name: "a", size: 1, immediate: ["x"] }
  b = Node { name: "b", size: 1, immediate: ["y"] }
  expect plan([a, b], []) fails :broken_link(BrokenLink { from: "a", to: "x" })
  expect plan([b, a], []) fails :broken_link(BrokenLink { from: "b", to: "y" })
}

test "an entry point has to be a node" {
  expect plan([Node { name: "a", size: 1 }], ["a", "A"]) fails :unknown_entry("A")
}

test "an allowance has to be for an entry, though it may be one that nothing reaches" {
  nodes = [
    Node { name: "main", size: 1, immediate: ["ui"] },
    Node { name: "ui", size: 1 },
    Node { name: "old", size: 1, deferred: ["old"] },
  ]

  name = each("ui", "mian")
  stray = Options { allowances: Map.of_pairs([(name, 1)]) }
  expect plan(nodes, ["main"], stray) fails :stray_allowance(name)

  unused = Options { allowances: Map.of_pairs([("old", 1)]) }
  expect plan(nodes, ["main"], unused).unreached == ["old"]
}

test "the sizes can add up to the largest Int, and no more" {
  heavy = Node { name: "a", size: Int.max_value() - 1, immediate: ["b"] }
  expect plan([heavy, Node { name: "b", size: 1 }], ["a"]).unreached == []
  expect plan([heavy, Node { name: "b", size: 2 }], ["a"]) fails :too_heavy
}

test "a problem's message names what's wrong" {
  expect "{Problem.duplicate_node("a")}" == `two nodes are named "a"`
  expect "{Problem.unknown_entry("a")}" == `the entry point "a" isn't a node`
  expect "{Problem.stray_allowance("a")}" == `"a" has an allowance, but isn't an entry`
  expect "{Problem.too_heavy}" == "the nodes' sizes add up to more than 9223372036854775807"

  broken = Problem.broken_link(BrokenLink { from: "a", to: "b" })
  expect "{broken}" == `"a" links to "b", which isn't a node`
}
