// Nodes that take effect just by being loaded.

import chunkplan { plan }
import ./sketch { load_lists, sketch }

test "a chunk is eager if any of its nodes is, and the mark doesn't change the grouping" {
  nodes = sketch(["a 1 css", "b 1", "css 1 !"])
  expect load_lists(plan(nodes, ["a", "b"])) == ["a: [a css]!", "b: [b]"]
}

test "the mark doesn't spread along links, in either direction" {
  nodes = sketch(["a 1 css", "b 1 css", "c 1 font", "css 1 ! font ~tip", "font 1", "tip 1"])
  expect load_lists(plan(nodes, ["a", "b", "c"]))
    == ["a: [a] [css]! [font]", "b: [b] [css]! [font]", "c: [c] [font]", "tip: [tip]"]
}

test "an eager node that nothing reaches is just listed" {
  planned = plan(sketch(["a 1", "old 1 ! a"]), ["a"])
  expect load_lists(planned) == ["a: [a]"]
  expect planned.unreached == ["old"]
}
