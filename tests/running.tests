// Which nodes each entry runs, and in what order.

import chunkplan { BrokenLink, Node, Options, plan, run_lists }
import ./sketch { abc, load_lists, sketch }

// Writes the run list of each node that has one, as in "page: chart page".
fn runs(lines: [Text], entry_points: [Text]) -> List<Text> {
  nodes = sketch(lines)
  lists = run_lists(nodes, entry_points)
  nodes.filter_map(node => lists.get(node.name).map(list => (["{node.name}:"] + list).join(" ")))
}

test "a node runs after its immediate links, which are followed in the order given" {
  rest: List<Text> = ["ui 10 log", "db 10 log", "log 10"]
  ui_first = rest + ["app 10 ui db ui"]
  db_first = rest + ["app 10 db ui"]
  expect runs(ui_first, ["app"]) == ["app: log ui db app"]
  expect runs(db_first, ["app"]) == ["app: log db ui app"]
  expect load_lists(plan(sketch(each(ui_first, db_first)), ["app"])) == ["app: [app db log ui]"]
}

test "a name that's no entry has no run list" {
  lists = run_lists(sketch(["app 1 ui", "ui 1", "old 1 ~lost", "lost 1"]), ["app"])
  expect lists.get(each("ui", "old", "lost", "App", "")) is none
}

test "a cycle is run in an order that depends on where it's entered" {
  expect runs(["a 10 x", "b 10 y", "x 10 y z", "y 10 x y", "z 10"], ["a", "b"])
    == ["a: y z x a", "b: z x y b"]
}

test "one cycle may lead into another" {
  lines: List<Text> = ["a 10 x", "b 10 y", "c 10 q", "x 10 y", "y 10 x p", "p 10 q", "q 10 p"]
  expect load_lists(plan(sketch(lines), abc))
    == ["a: [a] [p q] [x y]", "b: [b] [p q] [x y]", "c: [c] [p q]"]
  expect runs(lines, abc) == ["a: q p y x a", "b: x q p y b", "c: p q c"]
}

test "a node that was loaded as extra weight still has to run" {
  lines: List<Text> = ["home 30 ui ~help", "ui 80", "help 3 ui md", "md 1"]
  expect load_lists(plan(sketch(lines), ["home"], Options { min_chunk_size: 10, allowance: 5 }))
    == ["help:", "home: [help home md ui] +4"]
  expect runs(lines, ["home"]) == ["home: ui home", "help: md help"]
}

test "an entry that's certain to have run has an empty run list" {
  expect runs(["home 30 ui help ~help", "ui 80", "help 3 ui md", "md 1"], ["home"])
    == ["home: ui md help home", "help:"]
}

test "a node is only left out if it has run on every route, and never for an entry point" {
  lines: List<Text> = ["a 50 ui db ~e", "b 50 ui ~e", "e 50 ui db", "ui 50", "db 50"]
  expect runs(lines, ["a", "b"]) == ["a: ui db a", "b: ui b", "e: db e"]
  expect runs(lines, ["a", "b", "e"]) == ["a: ui db a", "b: ui b", "e: ui db e"]
}

test "what each route runs by a different entry is left out, though no opener needs it" {
  lines: List<Text> = ["a 1 ui ~hub", "b 1 ui ~hub", "hub 1 ~tip", "tip 1 ui", "ui 1"]
  expect runs(lines, ["a", "b"]) == ["a: ui a", "b: ui b", "hub: hub", "tip: tip"]
}

test "entries that open each other don't count on each other" {
  expect runs(["main 1 ~a ~b", "a 1 ui ~a ~b", "b 1 ui ~a", "ui 1"], ["main"])
    == ["main: main", "a: ui a", "b: ui b"]
}

test "an eager node is run like any other" {
  expect runs(["main 50 ~help ~tip", "help 3 css", "tip 3", "css 1 !"], ["main"])
    == ["main: main", "help: css help", "tip: tip"]
}

test "a long chain is run from its far end" {
  names = List.filled_by(100_000, n => "n{n}")
  var nodes = names.map(name => Node { name, size: 1 })
  for n in 1..names.size { nodes[n - 1].immediate.push(names[n]) }

  expect run_lists(nodes, ["n0"]).get("n0") == names.reversed()
}

test "a graph that can't be planned has no run lists" {
  expect run_lists(sketch(["a 1", "a 1"]), []) fails :duplicate_node("a")
  expect run_lists(sketch(["a 1 b"]), []) fails :broken_link(BrokenLink { from: "a", to: "b" })
  expect run_lists(sketch(["a 1"]), ["b"]) fails :unknown_entry("b")
  expect run_lists(sketch(["a {Int.max_value()}", "b 1"]), []) fails :too_heavy
}
