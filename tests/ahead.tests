// Which chunks each entry could load ahead, and in what order.

import chunkplan { AheadLists, BrokenLink, Options, Weight, ahead_lists, plan, run_lists }
import ./sketch { load_lists, sketch }

// Writes an entry's ahead list, as in "[ui] [help shop]".
fn ahead(lists: AheadLists, entry: Str, budget: Weight) -> Text {
  list = lists.get(entry, budget) else panic("{entry} has no ahead list")
  list.map(chunk => "[{lists.plan.chunks[chunk].nodes.join(" ")}]").join(" ")
}

test "what more entries load comes first, and what doesn't fit is passed over" {
  lists =
    ahead_lists(sketch(["home 50 ~cart ~shop", "cart 20 ui", "shop 10 ui", "ui 30"]), ["home"])
  expect ahead(lists, "home", 60) == "[ui] [shop] [cart]"
  expect ahead(lists, "home", 59) == "[ui] [shop]"
  expect ahead(lists, "home", 29) == "[shop]"
  expect ahead(lists, "home", 9) == ""
  expect ahead(lists, "cart", 100) == ""
  expect lists.get("ui", 100) is none
}

test "a tie goes to the smaller chunk and then the earlier, and a repeated link counts once" {
  lists = ahead_lists(sketch(["home 50 ~b ~a ~z ~b ~home", "b 10", "a 10", "z 0"]), ["home"])
  expect ahead(lists, "home", 20) == "[z] [a] [b]"
  expect ahead(lists, "home", 10) == "[z] [a]"
  expect ahead(lists, "home", 0) == "[z]"
}

test "an entry looks one step ahead, by the links of all that it needs" {
  nodes = sketch(["home 50 menu", "menu 5 ~shop", "shop 10 menu ~pay", "pay 20"])
  lists = ahead_lists(nodes, ["home"])
  expect ahead(lists, "home", 100) == "[shop]"
  expect ahead(lists, "shop", 100) == "[pay]"
}

test "a chunk is only left out if it's loaded on every route" {
  nodes =
    sketch(["home 50 lib ~page", "solo 50 ~dialog", "page 10 ~dialog", "dialog 20 lib", "lib 30"])
  lists = ahead_lists(nodes, ["home", "solo"])
  expect load_lists(lists.plan).has("dialog: [dialog] [lib]")
  expect ahead(lists, "home", 100) == "[page]"
  expect ahead(lists, "page", 100) == "[dialog]"
  expect ahead(lists, "solo", 100) == "[dialog] [lib]"
  expect ahead(ahead_lists(nodes, ["home", "solo", "page"]), "page", 100) == "[dialog] [lib]"
}

test "extra weight isn't listed, and its deferred links aren't followed" {
  nodes = sketch(["home 50 ~help ~shop", "help 3 ~faq", "shop 40", "faq 20"])
  expect ahead(ahead_lists(nodes, ["home"]), "home", 100) == "[help] [shop]"

  options = Options { min_chunk_size: 10, allowance: 5 }
  merged = ahead_lists(nodes, ["home"], options)
  expect merged.plan == plan(nodes, ["home"], options)
  expect load_lists(merged.plan).has("home: [help home] +3")
  expect ahead(merged, "home", 100) == "[shop]"
  expect ahead(merged, "help", 100) == "[faq]"
}

test "no list counts on an ahead list" {
  lists = ahead_lists(sketch(["home 50 ~shop ~cart", "shop 10 ~cart", "cart 20"]), ["home"])
  expect ahead(lists, "home", 100) == "[shop] [cart]"
  expect ahead(lists, "shop", 100) == "[cart]"
  expect load_lists(lists.plan).has("cart: [cart]")
}

test "an eager chunk is left out, even with size 0, and uses none of the budget" {
  css = "css {each(0, 30)} !"
  lists = ahead_lists(sketch(["home 50 ~a ~b", "a 10 css", "b 20 css", css]), ["home"])
  expect ahead(lists, "home", each(30, 100)) == "[a] [b]"
}

test "one eager node keeps its whole chunk out" {
  lists = ahead_lists(sketch(["home 50 ~a ~b", "a 10 css", "b 20", "css 1 !"]), ["home"])
  expect ahead(lists, "home", 100) == "[b]"
}

test "a page with a style sheet leaves its share of the budget to the others" {
  lists =
    ahead_lists(sketch(["home 50 ~shop ~help", "shop 90 css", "help 95", "css 1 !"]), ["home"])
  expect ahead(lists, "home", 100) == "[help]"
}

test "a chunk may be certain though different entries load it on different routes" {
  nodes = sketch(["a 1 ui ~hub", "b 1 ui ~hub", "c 1 ~tip", "hub 1 ~tip", "tip 1 ui", "ui 9"])
  lists = ahead_lists(nodes, ["a", "b", "c"])
  expect ahead(lists, "hub", 100) == "[tip]"
  expect ahead(lists, "c", 100) == "[tip] [ui]"
}

// Merges chunks smaller than 10, but gives home no extra weight.
fn sparing_home() -> Options {
  Options { min_chunk_size: 10, allowance: 5, allowances: Map.of_pairs([("home", 0)]) }
}

test "a budget pays for all of a merged chunk" {
  nodes = sketch(["home 50 ~shop ~help", "shop 40 ~tip", "help 42", "tip 3"])
  lists = ahead_lists(nodes, ["home"], sparing_home())
  expect load_lists(lists.plan).has("shop: [shop tip] +3")
  expect ahead(lists, "home", 41) == ""
  expect ahead(lists, "home", 84) == "[help]"
  expect ahead(lists, "home", 85) == "[help] [shop tip]"
  expect ahead(lists, "shop", each(41, 84, 85)) == ""
}

test "a merge with an eager chunk takes a node out of the ahead lists" {
  nodes = sketch(["home 50 ~a ~b ~c", "a 20 ui dot", "b 20 ui dot", "c 20 ui", "ui 30 !", "dot 2"])
  expect ahead(ahead_lists(nodes, ["home"]), "home", 100) == "[dot] [a] [b] [c]"

  lists = ahead_lists(nodes, ["home"], sparing_home())
  expect load_lists(lists.plan).has("c: [c] [dot ui]! +2")
  expect ahead(lists, "home", 100) == "[a] [b] [c]"
}

test "an entry point can be loaded ahead, and still loads and runs all that it needs" {
  nodes = sketch(["home 50 ui ~admin", "admin 20 ui", "ui 30"])
  lists = ahead_lists(nodes, ["home", "admin"])
  expect ahead(lists, "home", 100) == "[admin]"
  expect load_lists(lists.plan).has("admin: [admin] [ui]")
  expect run_lists(nodes, ["home", "admin"]).get("admin") == ["ui", "admin"]
}

test "sizes and budgets may be as large as an Int holds" {
  most = Int.max_value()
  lists = ahead_lists(sketch(["home 0 ~a ~b", "a {most - 1}", "b 1"]), ["home"])
  expect ahead(lists, "home", most) == "[b] [a]"
  expect ahead(lists, "home", most - 1) == "[b]"
}

test "a name that's no entry has no ahead list" {
  lists = ahead_lists(sketch(["app 1 ui", "ui 1", "old 1 ~lost", "lost 1"]), ["app"])
  expect lists.get(each("ui", "old", "lost", "App", ""), 100) is none
  expect ahead_lists([], []).get("", 0) is none
}

test "an input that can't be planned has no ahead lists" {
  expect ahead_lists(sketch(["a 1", "a 1"]), []) fails :duplicate_node("a")
  expect ahead_lists(sketch(["a 1 b"]), []) fails :broken_link(BrokenLink { from: "a", to: "b" })
  expect ahead_lists(sketch(["a 1"]), ["b"]) fails :unknown_entry("b")
  expect ahead_lists(sketch(["a {Int.max_value()}", "b 1"]), []) fails :too_heavy

  stray = Options { allowances: Map.of_pairs([("b", 1)]) }
  expect ahead_lists(sketch(["a 1"]), ["a"], stray) fails :stray_allowance("b")
}
