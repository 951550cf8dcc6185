# Reviews

## 2027-01-07, of 846a4b1
No wrong answer was found. Both bugs are about time.

**Tried,** from a separate project that adds the package:
- Whole plans, run lists and ahead lists against a new model, written from the rules, on 44,000
  drawn graphs of up to 641 entries. They had cycles, repeated links, menus, many ties, eager nodes,
  allowances by name, sizes from 0 to nearly all that an Int holds, and odd or empty names.
  All agreed.
- Bad links, entry points and allowances, sizes that overflow, an empty graph, no entry points, and
  a cycle of 500,000 nodes. All were right.
- About 30 large graphs, changing one argument at a time. The times are from `stet build`, on four
  cores with up to four runs at once. Each random draw is uniform.

### Bug 1: merging takes 6 minutes on a graph of a size that README.md gives 5 seconds
- **Input:** 2,000 entry points of size 500, and 98,000 other nodes with sizes from 1 to 4,000 and
  no links. Each entry point has immediate links to 150 of those, drawn at random. The options are
  test/large.stet's: `min_chunk_size: 20_000, allowance: 50_000`.
- **Right:** a plan in seconds. README.md says "Graphs of 100,000 nodes and 2,000 entries take up to
  about 5 seconds", and the slowest merging that it gives for any graph is 50.
- **Seen:** `plan` took 369 s. With merging off it took 0.6 s, for 81,141 chunks. With
  `allowance: 0` it took 234 s, and ended with as many chunks as that. Half the graph (49,000 nodes,
  75 links each) took 60 s, and a quarter took 15 s.

### Bug 2: with merging off, one more deferred link on shared nodes turns seconds into minutes
- **Input:** shared components that each open a few dialogs, with default options.
  - There are 1,800 pages. Page 0 is the entry point, and page (n - 1) / 8 opens page n.
  - There are 98,000 shared nodes, and each page needs 50 of them, drawn at random. Shared node
    j > 0 needs 4 earlier ones, each drawn as `rng.below(1 + rng.below(j))`.
  - There are 200 dialogs, with no links. Every fifth shared node, from node 0, opens 8 different
    dialogs, drawn at random.
- **Right:** a plan in seconds, by the same sentence of README.md, since this too has 100,000 nodes
  and 2,000 entries. And TICKET.md says that every ahead list for 4,000 entries "should take
  seconds".
- **Seen:** `plan` took 89 s, and 102 s on a second run. With 7 dialogs in place of 8 it took 2.2 s,
  and both plans have 53,778 chunks. With 3,800 pages, and so 4,000 entries, the step is from 11
  to 12:

  | Shared nodes | Dialogs each | `plan` | `ahead_lists` | `run_lists`, and each list |
  |-|-|-|-|-|
  | 20,000 | 11 | 1.7 s | 3.2 s | 1.7 s |
  | 20,000 | 12 | 22 s | 49 s | 29 s |
  | 96,000 | 11 | 7 s | 15 s | 7 s |
  | 96,000 | 12 | 299 s | stopped after 4 minutes | not run |

### For the owner to decide
README.md or NOTES.md names each of these gaps. Each was tried, and could hurt a user.
1. **A page with a style sheet isn't loaded ahead.** home 50 opens shop 90, which needs css 1, which
   is eager. With a budget of 100, home's ahead list is empty, where TICKET.md's words give
   [css shop]. If every page has its own style sheet, no page's own chunk is ever listed. Listing it
   would break rule 10, and this is the open question in NOTES.md.
2. **An eager node can take effect before what it needs.** a and b are entry points. a needs the
   eager polyfill, and both that and b need util. a's load list is [a polyfill] [util], so a caller
   who loads it in order has the polyfill first. In the same way, a page's style sheet can come
   before the reset sheet that it links to.
3. **A small budget doesn't make ahead lists quicker.** With 4,000 pages that all open each other,
   and 76,361 chunks, getting every list took 37 s, even with a budget of 0 and every list empty.
   README.md gives 25 s for such a graph, and TICKET.md asks for seconds.
4. **Two that an earlier ticket settled.** Extra weight adds up along a route: three screens with an
   allowance of 5 loaded 15. And a deferred entry that's opened by a bookmark lacks what its opener
   would have loaded, unless it's also listed as an entry point.

## 2027-01-07, a second review, of 3be80a7
No wrong plan, run list or ahead list was found. But a program that uses the package can't be
released. The bugs are numbered on from those above, which are still open, and are worst first.

**Tried,** from separate projects that add the package, with stet 20270105-b000e3838:
- README.md's two examples and the demo, which print what they should. Then proving and releasing a
  caller.
- What's only tested, at sizes that the first review didn't compare: 41 drawn graphs of 1,023 to
  8,000 entries, with up to 59,277 candidates for one ahead list. Run lists, ahead lists, grouping
  and the order of each list matched a new model, and merging saved a request each time. Shuffling
  the nodes, entry points and deferred links changed nothing. The choice of merges wasn't modeled.
- Both `get`s from 500 tasks at once, after the caller had cleared its nodes. All were right.
- Time and memory for about 30 large graphs: a large shared core, chains of levels, lazy icons, and
  pages that open each other. The times below are from `stet build`, one run at a time.

### Bug 3: a program that calls `plan` fails `stet release`
- **Input:** make a project with `stet new DIR tool`, and remove its sample rules, tests and script.
  Add the package as README.md says, with `stet add PATH local/chunkplan`. Put this in
  src/main.stet, and run `stet check --fix` and `stet release`.
  ```stet
  import local/chunkplan { Node }

  fn main() {
    plan = chunkplan.plan([Node { name: "home", size: 1 }], ["home"])
    Console.print("{plan.chunks.size}")
  }
  ```
- **Right:** a release. SPEC.md asks for "a package that other programs import", and a release is
  how such a program ships. This one has no claim or `must` line of its own.
- **Seen:** "The release wasn't built", and "release: FAILED: 5 claims aren't proved". All are in
  the package, under planner/: entries.stet:43, naming.stet:79 and 90, proofs/grouping.stet:47 and
  proofs/routes.stet:18. One message is "It couldn't prove that `group.lacking.has(entry)` fits its
  new type". The caller's `stet prove` fails too. README.md's first example fails with 4 claims, and
  with the ahead lists example added, with 3.
- **What passes:** the caller's `stet build` and `stet prove deps`, though its release still fails
  after that. So do `stet prove` and `stet release` in the package's own folder, and the release of
  such a project without the package. I didn't find out whether the package or Stet is at fault.

### Bug 4: pages that share a large, well-linked core take minutes, with merging off
- **Input:** a core of nodes m0, m1 and so on. Each but m0 needs the one before it, and other
  earlier ones drawn uniformly, for the number of links below. Each page is an entry point, and
  needs just the last node of the core. There are no deferred links, and the options are the
  defaults. So the plan is one chunk for the core and one for each page.
- **Right:** seconds. README.md gives "up to about 5 seconds" for 100,000 nodes and 2,000 entries,
  and doesn't say that immediate links matter. TICKET.md says that every ahead list for 4,000
  entries "should take seconds". Bugs 1 and 2 need merging or deferred links, and this has neither.
- **Seen:**

  | Pages | Core nodes | Links each | Call | Time |
  |-|-|-|-|-|
  | 1 | 98,000 | 30 | `plan` | 0.2 s |
  | 2,000 | 98,000 | 1 | `plan` | 3 s |
  | 2,000 | 98,000 | 10 | `plan` | 28 s |
  | 2,000 | 98,000 | 30 | `plan` | 48 s |
  | 4,000 | 96,000 | 10 | `ahead_lists` | 58 s |
  | 4,000 | 96,000 | 30 | `ahead_lists` | stopped after 5 minutes |

### Bug 5, a small one: the order of the nodes decides which `Problem` is given
- **Input:** a needs x, b needs y, and neither x nor y is a node. Plan [a, b], and then [b, a].
- **Right:** the same `Problem`. README.md says that, apart from run lists, "Nothing else depends on
  the order of the input".
- **Seen:** the first names the link from a to x, and the second the link from b to y. Both are
  true, so it may be the sentence that should change.

### Another input for bug 1
There are 98,000 library nodes with sizes from 1 to 4,000, and each but the first needs 5 earlier
ones. 2,000 entry points of size 500 each need 10 of them. All draws are uniform. With bug 1's
options, `plan` took 170 s. With merging off it took 3.6 s and 830 MB, for 50,264 chunks.

### For the owner to decide
README.md says that grouping grows with the square of the number of screens, but gives figures only
up to 20,000. One home page that opens 100,000 pages, with no other links and merging off, took 47 s
and 4.7 GB. Calling `plan.entry(name)` once for each of them took 20 s more, which README.md doesn't
mention. With 50,000 pages, planning took 1.2 GB.
