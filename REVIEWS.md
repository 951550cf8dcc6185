# Reviews

## 2027-01-07, of 846a4b1
No wrong answer was found. Both bugs are about time.

**Tried,** from a separate project that adds the package:
- Whole plans, run lists and ahead lists against a new model, written from the rules, on 44,000
  drawn graphs of up to 641 entries. They had cycles, repeated links, menus, many ties, eager nodes,
  allowances by name, sizes from 0 to nearly all that an Int holds, and odd or empty names.
  All agreed.
- Bad links, entry points and allowances, sizes that overflow, an empty graph, no entry points, and
  a cycle of 500,000 nodes. All were right.
- About 30 large graphs, changing one argument at a time. The times are from `stet build`, on four
  cores with up to four runs at once. Each random draw is uniform.

### Bug 1: merging takes 6 minutes on a graph of a size that README.md gives 5 seconds
- **Input:** 2,000 entry points of size 500, and 98,000 other nodes with sizes from 1 to 4,000 and
  no links. Each entry point has immediate links to 150 of those, drawn at random. The options are
  test/large.stet's: `min_chunk_size: 20_000, allowance: 50_000`.
- **Right:** a plan in seconds. README.md says "Graphs of 100,000 nodes and 2,000 entries take up to
  about 5 seconds", and the slowest merging that it gives for any graph is 50.
- **Seen:** `plan` took 369 s. With merging off it took 0.6 s, for 81,141 chunks. With
  `allowance: 0` it took 234 s, and ended with as many chunks as that. Half the graph (49,000 nodes,
  75 links each) took 60 s, and a quarter took 15 s.

### Bug 2: with merging off, one more deferred link on shared nodes turns seconds into minutes
- **Input:** shared components that each open a few dialogs, with default options.
  - There are 1,800 pages. Page 0 is the entry point, and page (n - 1) / 8 opens page n.
  - There are 98,000 shared nodes, and each page needs 50 of them, drawn at random. Shared node
    j > 0 needs 4 earlier ones, each drawn as `rng.below(1 + rng.below(j))`.
  - There are 200 dialogs, with no links. Every fifth shared node, from node 0, opens 8 different
    dialogs, drawn at random.
- **Right:** a plan in seconds, by the same sentence of README.md, since this too has 100,000 nodes
  and 2,000 entries. And TICKET.md says that every ahead list for 4,000 entries "should take
  seconds".
- **Seen:** `plan` took 89 s, and 102 s on a second run. With 7 dialogs in place of 8 it took 2.2 s,
  and both plans have 53,778 chunks. With 3,800 pages, and so 4,000 entries, the step is from 11
  to 12:

  | Shared nodes | Dialogs each | `plan` | `ahead_lists` | `run_lists`, and each list |
  |-|-|-|-|-|
  | 20,000 | 11 | 1.7 s | 3.2 s | 1.7 s |
  | 20,000 | 12 | 22 s | 49 s | 29 s |
  | 96,000 | 11 | 7 s | 15 s | 7 s |
  | 96,000 | 12 | 299 s | stopped after 4 minutes | not run |

### For the owner to decide
README.md or NOTES.md names each of these gaps. Each was tried, and could hurt a user.
1. **A page with a style sheet isn't loaded ahead.** home 50 opens shop 90, which needs css 1, which
   is eager. With a budget of 100, home's ahead list is empty, where TICKET.md's words give
   [css shop]. If every page has its own style sheet, no page's own chunk is ever listed. Listing it
   would break rule 10, and this is the open question in NOTES.md.
2. **An eager node can take effect before what it needs.** a and b are entry points. a needs the
   eager polyfill, and both that and b need util. a's load list is [a polyfill] [util], so a caller
   who loads it in order has the polyfill first. In the same way, a page's style sheet can come
   before the reset sheet that it links to.
3. **A small budget doesn't make ahead lists quicker.** With 4,000 pages that all open each other,
   and 76,361 chunks, getting every list took 37 s, even with a budget of 0 and every list empty.
   README.md gives 25 s for such a graph, and TICKET.md asks for seconds.
4. **Two that an earlier ticket settled.** Extra weight adds up along a route: three screens with an
   allowance of 5 loaded 15. And a deferred entry that's opened by a bookmark lacks what its opener
   would have loaded, unless it's also listed as an entry point.
