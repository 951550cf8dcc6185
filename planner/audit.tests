// The audit has to refuse a layout that breaks any one rule.

const main: Size = 0
const other: Size = 1
const page: Size = 2
const ui: Size = 3
const old_page: Size = 4

// Both entry points need ui and open page, which needs it too.
fn graph() -> Network {
  Network(
    [10, 20, 30, 40, 50],
    [[ui], [ui], [ui], [], [ui]],
    [[page], [page], [], [], []],
    [main, other],
  )
}

fn loads(chunks: [Size], counts_on: [Size] = [], extra: Int = 0) -> LoadList {
  LoadList { chunks, counts_on: BitSet.of(counts_on), extra }
}

// Each node's chunk has the node's own number.
fn good_layout() -> Layout {
  Layout {
    chunks: [[main], [other], [page], [ui]],
    load_lists: Map.of_pairs([
      (main, loads([main, ui])),
      (other, loads([other, ui])),
      (page, loads([page], counts_on: [ui])),
    ]),
    unreached: [old_page],
  }
}

fn passes(layout: Layout, allowance: Weight = 0) -> Bool {
  keeps_rules(graph(), List.filled(5, allowance), layout)
}

fn with_list(entry: Size, take list: LoadList) -> Layout {
  var layout = good_layout()
  layout.load_lists[entry] = list
  layout
}

expect passes(good_layout())

test "a node can't be in two chunks" {
  var layout = good_layout()
  layout.chunks.push([ui])
  expect not places_each_node_once(graph(), layout) and not passes(layout)
}

test "an unreached node has to be listed, and kept out of the chunks" {
  var layout = good_layout()
  layout.unreached = []
  expect not passes(layout)
  layout.chunks.push([old_page])
  expect not passes(layout)
}

test "every entry has to have a load list" {
  var layout = good_layout()
  _ = layout.load_lists.swap_remove(each(main, page))
  expect not passes(layout)
}

test "an entry has to load or count on all that it needs" {
  expect not passes(with_list(page, loads([page])))
}

test "an entry point can't count on anything" {
  expect not passes(with_list(main, loads([main], counts_on: [ui])))
}

test "a deferred entry can't count on what only one of its openers has" {
  expect not passes(with_list(page, loads([page], counts_on: [ui, each(main, other)])))
}

test "extra weight has to be reported exactly, and be within the allowance" {
  expect passes(with_list(main, loads([main, page, ui], extra: 30)), 30)
  expect not passes(with_list(main, loads([main, page, ui], extra: 30)), 29)
  expect not passes(with_list(main, loads([main, page, ui], extra: each(29, 31))), 100)
}
