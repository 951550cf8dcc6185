// What a deferred entry can count on being loaded already.

import chunkplan { plan }
import ./sketch { load_lists, sketch }

test "what the only opener has loaded is left out, and stays in the opener's chunk" {
  nodes = sketch(["main 1 ui ~page", "page 1 ui", "ui 1"])
  expect load_lists(plan(nodes, ["main"])) == ["main: [main ui]", "page: [page]"]
}

test "what was loaded earlier on the route is left out, though the opener doesn't need it" {
  nodes = sketch(["main 1 ui ~page", "page 1 ~tip", "tip 1 ui", "ui 1"])
  expect load_lists(plan(nodes, ["main"])) == ["main: [main ui]", "page: [page]", "tip: [tip]"]
}

test "what only one of two routes has loaded is kept" {
  nodes = sketch(["a 1 ui ~tip", "b 1 ~tip", "tip 1 ui", "ui 1"])
  expect load_lists(plan(nodes, ["a", "b"])) == ["a: [a] [ui]", "b: [b]", "tip: [tip] [ui]"]
}

test "what each route loads by a different entry is left out" {
  nodes = sketch(["a 1 ui ~tip", "b 1 ~page", "page 1 ui ~tip", "tip 1 ui", "ui 1"])
  expect load_lists(plan(nodes, ["a", "b"]))
    == ["a: [a] [ui]", "b: [b]", "page: [page] [ui]", "tip: [tip]"]
}

test "a deferred link in a shared node is a route from every entry that needs the node" {
  nodes = sketch(["a 1 menu ui", "b 1 menu", "menu 1 ~tip", "tip 1 menu ui", "ui 1"])
  expect load_lists(plan(nodes, ["a", "b"]))
    == ["a: [a] [menu] [ui]", "b: [b] [menu]", "tip: [tip] [ui]"]
}

test "entries that open each other don't count on each other" {
  nodes = sketch(["main 1 ~a ~b", "a 1 ui ~b", "b 1 ui ~a", "ui 1"])
  expect load_lists(plan(nodes, ["main"])) == ["a: [a] [ui]", "b: [b] [ui]", "main: [main]"]
}

test "a cycle of deferred links keeps what was loaded on the way in" {
  nodes = sketch(["main 1 ui ~a", "a 1 ~a ~b", "b 1 ui ~a", "ui 1"])
  expect load_lists(plan(nodes, ["main"])) == ["a: [a]", "b: [b]", "main: [main ui]"]
}

test "an entry point counts on nothing, even if a deferred link leads to it" {
  planned = plan(sketch(["main 1 ui ~page", "page 1 ui", "ui 1"]), ["main", "page"])
  expect load_lists(planned) == ["main: [main] [ui]", "page: [page] [ui]"]
  expect planned.entry("page")?.is_deferred == false
}

test "an entry that's always loaded already has an empty load list" {
  nodes = sketch(["main 1 page ~page", "page 1"])
  expect load_lists(plan(nodes, ["main"])) == ["main: [main page]", "page:"]
}

test "a link from a node that nothing reaches isn't a route" {
  nodes = sketch(["main 1 ui ~page", "page 1 ui", "ui 1", "old 1 ~page"])
  expect load_lists(plan(nodes, ["main"])) == ["main: [main ui]", "page: [page]"]
}
