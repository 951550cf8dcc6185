# chunkplan

An application with many screens, levels or reports should load only what each one uses. This Stet
package plans how to split it up. You describe its parts, their sizes and the links between them.
You get back **chunks**, which are groups of parts to load together, and a list of the chunks that
each screen loads. Tiny chunks can be merged to save requests, within a limit on waste that you set.

The package can also say which parts each screen runs, and what it could load ahead while it sits
idle. It only makes the plans, so the loading and running are up to your program.

## An example
Add the package to your project with `stet add PATH/TO/THIS/FOLDER local/chunkplan`. This program
plans a home page that can open an editor and a help page.

```stet
import local/chunkplan { Node, Options }

fn main() {
  nodes = [
    Node { name: "home", size: 30, immediate: ["widgets"], deferred: ["editor", "help"] },
    Node { name: "editor", size: 90, immediate: ["widgets", "editor.css"] },
    Node { name: "editor.css", size: 2, is_eager: true },
    Node { name: "help", size: 3, immediate: ["widgets"] },
    Node { name: "widgets", size: 80 },
    Node { name: "old_banner", size: 15 },
  ]

  plan = chunkplan.plan(nodes, ["home"], Options { min_chunk_size: 10, allowance: 5 })
  run_lists = chunkplan.run_lists(nodes, ["home"])
  for entry in plan.entries {
    chunks = entry.loads.map(chunk => plan.chunks[chunk].nodes.join("+"))
    Console.print("{entry.name} loads [{chunks.join(", ")}], with {entry.extra} extra")
    if run_lists.get(entry.name) is some(names) { Console.print("  and runs {names.join(", ")}") }
  }

  Console.print("left out: {plan.unreached.join(", ")}")
}
```
It prints:
```text
editor loads [editor+editor.css], with 0 extra
  and runs editor.css, editor
help loads [], with 0 extra
  and runs help
home loads [help+home+widgets], with 3 extra
  and runs widgets, home
left out: old_banner
```
Only home loads widgets, since that's certain to be there when either of the others opens. help is
too small for a chunk of its own, so it comes with home, which loads 3 more than it needs.

demo/main.stet is a longer example. Build it with `stet build demo/main.stet -o tmp/demo`.

## Making a plan
Call `chunkplan.plan(nodes, entry_points, options)`. You can leave the options out.
- A **node** is one part of the application. It has a name, a size in any unit, and links to other
  nodes. Links may form cycles.
- An **entry** is a node that can be opened, such as a screen. It **needs** its own node, and all
  that **immediate** links lead to from there.
- An **entry point** is an entry that can be opened with nothing loaded. List every one that can,
  including any page that a bookmark may open.
- A **deferred** link from a needed node makes its target a **deferred entry**, which may be opened
  later.
- A **route** is an order in which entries can be opened: each is an entry point, or is opened by an
  earlier one. What has been loaded is taken to stay loaded, so an entry is **certain** to have what
  every route to it has loaded. An entry point is certain of nothing.
- A node is **eager** if you set `is_eager`. That's for one that takes effect just by being loaded,
  such as a style sheet or a polyfill. The mark doesn't spread along links, and it only affects
  merging and ahead lists.

Nodes that the same entries load go in one chunk. Merging chunks may give an entry **extra weight**,
which is the size of the nodes that it loads and doesn't need. The options control that.

| Option | What it sets | Default |
|-|-|-|
| `min_chunk_size` | A smaller chunk is undersized, and is merged if it can be | 0, so no merging |
| `allowance` | The most extra weight that an entry's load list may have | 0 |
| `allowances` | Other allowances for particular entries, by name | None |

An allowance is for one load list, so a route through three entries may carry the extra weight of
all three.

`plan` fails with a `Problem` if two nodes have one name, a link or an entry point names no node, an
allowance names neither an entry point nor the target of a deferred link, or the sizes add up to
more than an Int holds. Where an input has several faults, the `Problem` names one of them, and
which one may depend on the input's order.

## Using a plan
- `plan.chunks` has each chunk's nodes and size. The nodes are in order of name, and not in an
  order to run them in. A chunk `is_eager` if any of its nodes is, and only the other chunks are
  safe to load early.
- `plan.entries`, or `plan.entry(name)`, has each entry's **load list** as `loads`, which are
  positions in `plan.chunks`. It also gives their total `size`, and the `extra` weight in them.
- `plan.unreached` lists the nodes that no entry reaches.

When an entry opens, load whichever of its chunks you don't have yet. Then run the nodes in its run
list, skipping any that have run already. Run no others, since an extra node's own dependencies may
be missing.

An eager node is never loaded before an entry that needs it opens. But **the plan doesn't set the
order in which eager nodes take effect**, within a chunk or between chunks.

## Run lists
`chunkplan.run_lists(nodes, entry_points)` prepares the run lists, and fails for the same graphs as
`plan`. Its `get(name)` returns the names of the nodes that an entry runs, in order, or none for a
name that's no entry.
- The order is that of a walk from the entry's own node. At each node, the walk follows the
  immediate links in the order given, passing over any node that it has come to before, and then
  lists the node.
- A node is left out if it's certain to have run: on every route to this entry, some earlier entry
  needs it. So a list may be empty, and an entry point's leaves nothing out.
- Being loaded as extra weight isn't having run. So the lists suit every plan of the graph, whatever
  is merged, and an entry that loads nothing may have nodes to run.

The order of a node's immediate links matters to run lists. No plan, run list or ahead list depends
on the order of the input in any other way.

## Ahead lists
An entry's **ahead list** says what to load while it sits idle, so that the next click waits for
less. `chunkplan.ahead_lists(nodes, entry_points, options)` makes the plan and prepares its ahead
lists, so call it in place of `plan`. It fails for the same inputs. With the nodes above:

```stet
ahead = chunkplan.ahead_lists(nodes, ["home"])
for chunk in ahead.get("home", 100) else [] {
  Console.print(ahead.plan.chunks[chunk].nodes.join("+"))  // Only help, since editor's is eager.
}
```
`get(name, budget)` returns positions in `plan.chunks`, or none for a name that's no entry. The
**budget** is a size of 0 or more. Once the entry has opened, load the chunks in order, just as you
load any chunk.
- The **candidates** are the chunks in the load lists of the entries that this one opens, by the
  deferred links of the nodes that it needs. It looks only that one step ahead.
- A chunk is no candidate if this entry loads it, or is certain to have it already from the load
  lists on every route to it.
- **An eager chunk is no candidate either**, since it would take effect too soon. So a click still
  waits for a page whose own chunk has a style sheet in it.
- First come the chunks that the most of those entries load, counting each entry once. A tie goes to
  the smaller chunk, and then to the earlier one in the plan.
- In that order, each candidate is listed if it fits in what's left of the budget, and is passed
  over if not. An exact fit counts, and size 0 always fits. The list may be empty.

An ahead list is no part of a load list, so it isn't extra weight, and uses no allowance. The user
may click before it has loaded, so no other list counts on it. Skip any chunk that you have already.

## Which chunks are merged
Merging is there to save requests. A merge **helps** if some entry loads one of the two chunks, and
either loads the other too or is certain to have it already. That entry's load list gets shorter.
No other merge is made, even if it would cost nothing.

Each entry that loads one of the two chunks, and might not have the other, is **charged** for all of
the other. That's never less than the extra weight that it gains, and is sometimes more. A merge is
judged by its charge, so one that would have fitted may be passed over, or a more wasteful one made.

An entry may have one of the two chunks on some of its routes, and the other on the rest. It would
then be certain to have the joined chunk, but that doesn't make the merge help, and it doesn't spare
the entry its charge.

A merge is **barred** if some entry would be charged for an eager chunk, whatever its allowance, and
even if that chunk's size is 0. Any other merge with an eager chunk is judged as usual, and the
joined chunk is eager.

Undersized chunks take turns, smallest first. Of the merges that help, that aren't barred and that
every allowance has room for, a chunk makes the one with the least total charge, or stays as it is
if there's none. A tie goes to the larger partner. This is a greedy search, so another choice of
merges may be better.

## What's proved
The guarantees cover every route. They don't cover opening a deferred entry directly, as by a
bookmark, unless you also list it as an entry point.

These are proved of the `Plan` that `plan` returns, for every input. rules.stet states them
exactly. None relies on a check of the answer at run time.
- `plan` always ends, and never panics. It fails for just the inputs that are listed under "What
  goes in", and returns a plan for all others.
- Every node that's reached is in exactly one chunk. The others are listed, and are in none.
- Each entry has one load list, and nothing else has one.
- On every route, of any length, each entry's needs are in its own load list or an earlier one.
- Each entry's extra weight is reported exactly. It's within the allowance that you gave under the
  entry's name, or else the general one.
- The sizes of chunks and of load lists are those of the nodes in them.
- An entry only loads a chunk if it needs some of it, and some route comes to the entry without it.
- No two chunks are loaded by just the same entries.
- A chunk is only left undersized if each merge that would help is barred, or has a charge that some
  entry has no room for.
- The chunks that are marked eager are just those with an eager node.
- On no route is an eager node loaded before an entry that needs it opens.

These are proved of the run lists. proved.stet states the last one.
- `run_lists` and `get` always end, and never panic. `run_lists` fails for just the graphs that
  `plan` refuses with no options. Each entry has a run list, and nothing else has one.
- A run list has just the nodes that its entry needs and that aren't certain to have run, once each.
- On every route, the run lists run just the nodes that the opened entries need. Each node is loaded
  before it runs, and runs after its immediate links, except those that lead back to it. But an
  eager node takes effect when it's loaded, which may be before its links have loaded or run.

These are proved of the ahead lists.
- `ahead_lists` and `get` always end, and never panic. `ahead_lists` fails for just the inputs that
  `plan` refuses, and otherwise has the same plan. Each entry has an ahead list, and nothing else
  has one.
- The sizes in an ahead list add up to no more than its budget.
- An ahead list has no chunk twice, none that its entry loads or is certain to have, and only chunks
  that an entry which it opens loads.
- No chunk in an ahead list has an eager node (proved.stet).
- No candidate that's left out would fit in the rest of the budget. An eager chunk is no candidate.

These are proved of each single merge, and not of the finished plan.
- A merge makes some entry's load list shorter, and none longer.
- Of an undersized chunk's merges that help, that aren't barred and that every allowance has room
  for, the one that's made has the least total charge. A tie goes to the larger partner.

The proofs don't cover running out of memory, or how long planning takes. They take each size,
allowance and budget to be 0 or more: passing a negative one panics in your own code, and isn't a
`Problem`. They rely on what Stet's own libraries claim, some of which is assumed.

## What's only tested
The tests compare the package's answers with a slow, plain planner's, for up to a few hundred
entries, and play out every route through thousands of small applications. These rest on tests
alone.
- Nodes that the same entries need stay together, and nodes that different entries load are only
  joined for the sake of an undersized chunk.
- The finished plan saves a request for each merge, and has no load list that's longer than with
  merging off.
- The eager mark doesn't change the grouping before merging.
- A run list is in the walk's order. What's proved is only that nodes come after their links.
- An ahead list is in the order given above, which decides what it has when not everything fits.
- Undersized chunks take their turns smallest first, and the remaining ties go to the earlier chunk.
- The lists in a plan are in order, and the order of the input affects no plan or ahead list.
- A bad input gets the right `Problem`, with the right message.
- A program that uses the package can be released, and most large graphs take seconds, as the next
  two sections describe.

## Releasing a program that uses it
A program that only calls the package passes `stet release`, whichever calls it makes.
- If your program has a claim of its own, Stet proves much of the package again, which takes about
  a minute the first time. Your claims can rely on the package's.
- A program can't be released if it says `must not panic` or `must terminate` of code that calls the
  package, since Stet doesn't carry those two proofs over. It can say `must only panic explicitly`.

## How long it takes
A graph of 100,000 nodes and 2,000 entries usually takes 1 to 10 seconds, and 200 to 800 MB.
`run_lists` and `ahead_lists` do most of their work when you call them, so keep what they return.
`plan.entry(name)` searches the whole list, so to visit every entry, loop over `plan.entries`.

These shapes stay slow, and a busy machine may take twice as long.

| Shape | For example | Time |
|-|-|-|
| Merging libraries that need each other | 2,000 pages share 98,000 small libraries, which each need 5 more | 10 to 15 s, or minutes or more with an unlimited allowance |
| Merging under a deep tree of pages | 2,000 pages each need 150 nodes, and open two others | Up to 20 s, or 40 s with an unlimited allowance |
| Merging with many links | 2,000 pages each need 500 nodes | 10 to 15 s |
| Merging nested libraries | 4,000 pages each need the libraries of all those before them | Up to 6 s, and it can grow with the cube of their number |
| Merging a long chain | 20,000 levels of size 1, with a least size and allowance of 10 | Up to 9 s |
| Merging many entry points that share one library | 20,000 of them, with those sizes and options | Up to 10 s |
| Merging tiny pages that open each other at random | 20,000 of them, with those sizes and options | About 10 s |
| Far more entries | One home page opens 100,000 pages | 30 s and 4 GB, which grow with the square of their number |
| Long ahead lists | 4,000 pages all open each other, and the budget holds all 82,000 chunks | 15 to 30 s to get every list |
