// Nodes that take effect just by being loaded.

import chunkplan { plan }
import ./sketch { abc, load_lists, merged, sketch }

test "a chunk is eager if any of its nodes is, and the mark doesn't change the grouping" {
  nodes = sketch(["a 1 css", "b 1", "css 1 !"])
  expect load_lists(plan(nodes, ["a", "b"])) == ["a: [a css]!", "b: [b]"]
}

test "the mark doesn't spread along links, in either direction" {
  nodes = sketch(["a 1 css", "b 1 css", "c 1 font", "css 1 ! font ~tip", "font 1", "tip 1"])
  expect load_lists(plan(nodes, ["a", "b", "c"]))
    == ["a: [a] [css]! [font]", "b: [b] [css]! [font]", "c: [c] [font]", "tip: [tip]"]
}

test "an eager node that nothing reaches is just listed" {
  planned = plan(sketch(["a 1", "old 1 ! a"]), ["a"])
  expect load_lists(planned) == ["a: [a]"]
  expect planned.unreached == ["old"]
}

// The rest show which merges are barred.

test "a page with a style sheet isn't merged into its opener" {
  pages: List<Text> = ["main 50 ~help ~tip", "help 3 css", "tip 3"]
  expect merged(pages + ["css 1 !"], ["main"], 10, 100)
    == ["help: [css help]!", "main: [main tip] +3", "tip:"]
  expect merged(pages + ["css 1"], ["main"], 10, 100)
    == ["help:", "main: [css help main tip] +7", "tip:"]
}

test "no entry is charged for an eager chunk, even one of no size" {
  lines: List<Text> = ["a 50 ui dot", "b 50 ui dot", "c 50 ui", "ui 50", "dot 0 !"]
  expect merged(lines, abc, 10, 5) == ["a: [a] [dot]! [ui]", "b: [b] [dot]! [ui]", "c: [c] [ui]"]
}

test "an entry that loads an eager chunk may be charged for another" {
  lines: List<Text> = ["a 50 ui dot", "b 50 ui dot", "c 50 ui", "ui 50 !", "dot 0"]
  expect merged(lines, abc, 10, 5) == ["a: [a] [dot ui]!", "b: [b] [dot ui]!", "c: [c] [dot ui]!"]
}

test "a joined chunk is eager at later turns" {
  lines: List<Text> = [
    "a 50 ui css dot", "b 50 ui css dot", "c 50 ui css", "d 50 ui", "ui 50", "css 4 !", "dot 2",
  ]

  expect merged(lines, ["a", "b", "c", "d"], 10, 10) == [
    "a: [a] [css dot]! [ui]",
    "b: [b] [css dot]! [ui]",
    "c: [c] [css dot]! [ui] +2",
    "d: [d] [ui]",
  ]
}

test "a chunk whose best partner is barred takes the next best" {
  lines: List<Text> = ["a 50 lib css", "b 50 lib css", "c 50 lib", "lib 50", "css 4 !"]
  expect merged(lines, abc, 10, 50)
    == ["a: [a css]! [lib]", "b: [a css]! [b] [lib] +50", "c: [c] [lib]"]
}

test "a merge is barred if the eager chunk is the partner, whatever the allowance" {
  expect merged(["main 3 ~page", "page 50 !"], ["main"], 10, 1 << 50)
    == ["main: [main]", "page: [page]!"]
}

test "an entry that's certain to have an eager chunk isn't charged for it" {
  expect merged(["main 50 ! ~tip", "tip 3"], ["main"], 10, 3) == ["main: [main tip]! +3", "tip:"]
  expect merged(["main 50 ! ~tip", "tip 3 !"], ["main"], 10, 3) == ["main: [main]!", "tip: [tip]!"]
}
