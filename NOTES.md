# Notes

## What must always hold
1. Every node that an entry needs is in exactly one chunk. Every other node is listed as unreached,
   and is in none.
2. An entry has all that it needs, by whichever route it's opened.
3. No entry loads more extra weight than its allowance, and the plan says truly how much it loads.
4. No entry's load list has a chunk that's certain to be loaded already when it opens, or that it
   needs none of.
5. Nodes that the same entries load are in the same chunk.
6. No chunk is left undersized while it has a merge that helps, that isn't barred, and whose charge
   every entry has room for.
7. Every merge makes some entry's load list shorter, and none longer.
8. Every valid input gets a plan. Planning never panics, and always ends.
9. On no route is an eager node loaded before an entry that needs it opens, whether by a load list
   or by an ahead list.
10. On every route, the run lists run just the nodes that the opened entries need. Each is loaded by
    then, and runs after its immediate links, except those that lead back to it.
11. An ahead list's sizes add up to no more than its budget. It has no chunk twice, none that its
    entry loads or is certain to have, and only chunks that an entry which it opens loads.
12. A program that calls the package can be released, with or without a claim of its own.

## Other rules
- Each merge is judged on the chunks as they stand at that turn, after the merges so far.
- A tie for a turn, or between partners of the same charge and size, goes to the earlier chunk.
  Chunks start in order of their first nodes' names, and a merged one takes its partner's place.
- A node that's loaded only as extra weight adds no routes by its deferred links. It does count as
  loaded for the entries that come later.
- A repeated link or entry point counts once. In a run list's walk, it's the first that counts.
- A broken link is refused even if nothing reaches it.
- Names are compared and ordered by their bytes.
- An allowance for the target of a deferred link that nothing reaches does nothing.
