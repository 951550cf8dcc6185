# chunkplan

A Stet package that splits a dependency graph into chunks, so that each screen, level or report of
an application loads only what it uses. It groups the nodes that the same entries need, leaves out
what's certain to be loaded already when a deferred entry opens, and merges undersized chunks where
little is wasted.

Add it to your project with `stet add PATH/TO/THIS/FOLDER local/chunkplan`, and then:

```stet
import local/chunkplan { Node, Options }

fn main() {
  nodes = [
    Node { name: "home", size: 30, immediate: ["widgets"], deferred: ["editor", "help"] },
    Node { name: "editor", size: 90, immediate: ["widgets"] },
    Node { name: "help", size: 3, immediate: ["widgets"] },
    Node { name: "widgets", size: 80 },
    Node { name: "old_banner", size: 15 },
  ]

  plan = chunkplan.plan(nodes, ["home"], Options { min_chunk_size: 10, allowance: 5 })
  for entry in plan.entries {
    chunks = entry.loads.map(chunk => plan.chunks[chunk].nodes.join("+"))
    Console.print("{entry.name} loads [{chunks.join(", ")}], with {entry.extra} extra")
  }

  Console.print("left out: {plan.unreached.join(", ")}")
}
```
```text
editor loads [editor], with 0 extra
help loads [], with 0 extra
home loads [help+home+widgets], with 3 extra
left out: old_banner
```
demo/main.stet is a longer example. Build it with `stet build demo/main.stet -o tmp/demo`.

## What goes in
- A **node** has a name, a size in any unit, and links to other nodes. Links may form cycles.
- An **entry point** is a node that can be opened with nothing loaded. List every one that can.
- An entry **needs** its own node, and all that **immediate** links lead to from there.
- A **deferred** link from a needed node makes its target a **deferred entry**, which may be opened
  later. What has been loaded is taken to stay loaded.

| Option | What it sets | Default |
|-|-|-|
| `min_chunk_size` | A smaller chunk is undersized, and is merged if it can be | 0, so no merging |
| `allowance` | The most extra weight that an entry's load list may have | 0 |
| `allowances` | Other allowances for particular entries, by name | None |

`plan` fails with a `Problem` if two nodes have one name, a link or an entry point names no node, an
allowance names no entry, or the sizes add up to more than an Int holds.

## What comes out
- `plan.chunks` has each chunk's nodes and size. The nodes are in order of name, and not in an
  order to run them in.
- `plan.entries`, or `plan.entry(name)`, has the chunks that each entry `loads`, their `size`, and
  the `extra` weight in them, which is the nodes that this entry doesn't need.
- `plan.unreached` lists the nodes that no entry reaches.

When an entry opens, load whichever of its chunks you don't have yet. Run only the nodes that it
needs, since an extra node's own dependencies may be missing.

Undersized chunks take turns, smallest first, and each joins the chunk that adds the least extra
weight over all entries. One that no allowance has room for stays as it is. This is a greedy
search, so another choice of merges may be better. The order of the input doesn't affect the plan.

Graphs of 100,000 nodes and 2,000 entries took between 0.4 and 4 seconds (test/large.stet). Time
grows with the number of undersized chunks times the number of chunks, and with the square of the
number of entries.

## What's checked, proved and tested
These rules are **checked on every call**, by an audit that would panic and not return a bad plan:
- Every node that's reached is in exactly one chunk. The others are listed, and are in none.
- On every route, of any length, each entry's needs are in its own load list or an earlier one.
- Each entry's extra weight is reported exactly, and is within its allowance.

It's **proved** that any plan which passes the audit keeps those rules, as planner/rules.stet states
them. The audit works on numbered nodes, so turning your names and options into numbers, and the
result back into names, is only tested.

The rest is **only tested**, by examples and against a model that plays out every visit to
thousands of small applications: that planning ends and passes the audit, that no entry loads a
chunk that it's certain to have already, that nodes which the same entries load share a chunk, the
sizes that are reported, and which merges are made.
