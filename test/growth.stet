// Checks that planning, with merging off, costs little more than searching the application once for
// each chunk. So does merging, where few of the pairs help. Both are timed here, so a slow machine
// can pass too.

import chunkplan { Node, Options, plan }
import random
import ./graphs { link_as_tree, link_by_menu, names, numbered }

const screen_count = 12_000

// How many times as long as those searches planning may take.
const most_slowdown = 4

fn screens() -> List<Node> { numbered("screen", screen_count, 1) }

fn chain() -> List<Node> {
  var nodes = screens()
  link_as_tree(edit nodes, 1)
  nodes
}

fn shared_menu() -> List<Node> {
  var nodes = screens()
  link_by_menu(edit nodes, screen_count, menu_size: 1)
  nodes
}

// Draws an application in which screen0 leads to every other. Its routes may be deep or shallow,
// and may lead back. Its links may be in the screens, in nodes that a few share, or in menus.
fn random_application(edit rng: random.Rng) -> List<Node> {
  var nodes = screens()
  rng.shuffle(edit nodes[1..])
  screen_names = names(nodes)

  reach = pick(edit rng, [1, 3, 100, screen_count])
  sharers = pick(edit rng, [1, 2, 4])
  has_back_links = rng.below(2) == 0
  for n in 1..screen_count {
    opener = n - 1 - rng.below(min(n, reach))
    nodes.push(Node { name: "link{n}", size: 1, deferred: [screen_names[n]] })
    for user in max(opener + 1 - sharers, 0)..=opener { nodes[user].immediate.push("link{n}") }
    if has_back_links { nodes[n].deferred.push(screen_names[opener]) }
  }

  // A menu is on one screen in so many, and lists one in so many, in one file or in several.
  for menu in 0..pick(edit rng, [0, 1, 10]) {
    (rarity, sparseness) = (1 + rng.below(4), 1 + rng.below(4))
    for edit screen in nodes[..screen_count] {
      if rng.below(rarity) == 0 { screen.immediate.push("menu{menu}") }
    }

    listed = screen_names.filter(_ => rng.below(sparseness) == 0)
    var files = List<Node>()
    for part in listed.chunks(pick(edit rng, [100, screen_count])) {
      files.push(Node { name: "menu{menu}.{files.size}", size: 1, deferred: copy part })
    }

    nodes.push(Node { name: "menu{menu}", size: 1, immediate: names(files) })
    nodes.append(files)
  }

  nodes
}

fn pick(edit rng: random.Rng, choices: [Size]) -> Size { choices[rng.below(choices.size)] }

// Times a plain search of all the links from the first node.
fn time_to_search(nodes: [Node]) -> Duration {
  var numbers = Map<Text, Size>()
  for number, node in nodes { numbers[node.name] = number }
  links = nodes.map(node => (node.immediate + node.deferred).filter_map(name => numbers.get(name)))

  searches = 500
  started = Clock.monotonic()
  for _ in 0..searches {
    var is_seen = List.filled(nodes.size, false), queue: List<Size> = [0], done = 0
    is_seen[0] = true
    while done < queue.size {
      for target in links[queue[done]] {
        if not replace(edit is_seen[target], true) { queue.push(target) }
      }

      done += 1
    }

    if done < screen_count { panic("a screen wasn't found") }
  }

  (Clock.monotonic() - started) / searches
}

// Other work on the machine can slow any one run, so this tries three times.
fn keeps_pace(shape: Str, nodes: [Node], options: Options = Options {}) -> Bool {
  for _ in 0..3 {
    started = Clock.monotonic()
    planned = plan(nodes, ["screen0"], options)
    planning = Clock.monotonic() - started
    if planned.entries.size != screen_count { panic("a screen has no plan") }

    searching = time_to_search(nodes) * planned.chunks.size
    Log.line("{shape}: {planning}, and {searching} to search it once for each chunk")
    if planning <= searching * most_slowdown { return true }
  }

  false
}

fn main() {
  var verdicts = List<Bool>()
  verdicts.push(keeps_pace("a chain of levels", chain()))
  verdicts.push(keeps_pace("a shared menu", shared_menu()))

  // Only screen0 can take on other pages, and most of them stay undersized.
  merging = Options { min_chunk_size: 10, allowance: 10 }
  verdicts.push(keeps_pace("a shared menu, with merging", shared_menu(), merging))

  for seed in 0..8 {
    var rng = random.new(u64(seed))
    verdicts.push(keeps_pace("application {seed}", random_application(edit rng)))
  }

  if verdicts.has(false) { panic("planning took too long") }
}
