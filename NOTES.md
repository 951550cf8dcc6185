# Notes

## Open questions
None.

## What must always hold
1. Every node that an entry needs is in exactly one chunk.
2. An entry has all that it needs, by whichever route it's opened.
3. No entry loads more extra weight than its allowance, and the plan says truly how much it loads.
4. The nodes that no entry reaches are all listed, and none of them is in a chunk.
5. No entry's load list has a chunk that's certain to be loaded already when it opens, or that it
   needs none of.
6. Nodes that the same entries load are in the same chunk.
7. No chunk is left undersized while it has a merge that helps, that isn't barred, and whose charge
   every entry can afford.
8. Every valid input gets a plan. Planning never panics, and always ends.
9. Every merge makes some entry's load list shorter, and none longer.
10. On no route is an eager node loaded before an entry that needs it opens, whether by a load list
    or by an ahead list.
11. On every route, the run lists run just the nodes that the opened entries need. Each is loaded by
    then, and runs after its immediate links, except those that lead back to it.
12. The sizes in an ahead list add up to no more than its budget.
13. An ahead list has no chunk twice, none that its entry loads or is certain to have, and only
    chunks that an entry which it opens loads.
14. A program that only calls the package can be released.

## Other rules
- A merge helps if some entry loads one of the two chunks, and either loads the other too or is
  certain to have it already. Only such merges are made, even where another would cost nothing.
  That's judged on the chunks as they stand at that turn, after the merges so far.
- A chunk is eager if any of its nodes is. A merge is barred if some entry would be charged for an
  eager chunk, whatever its allowance, and even if that chunk's size is 0. The mark doesn't spread
  along links, and changes neither the grouping before merging nor any run list.
- A run list is in the order of a walk from the entry's node, which lists each node after following
  its immediate links as they're given. It leaves out a node if, on every route to the entry, some
  earlier entry needs it. Merging doesn't change it.
- An ahead list's candidates are the chunks that rules 10 and 13 allow, so an eager chunk uses none
  of the budget. First come those that the most opened entries load, then the smaller, and then the
  earlier in the plan. In that order, each is listed if it fits in what's left of the budget.
- An ahead list is no part of a load list. It isn't extra weight, and uses no allowance. No load
  list or other ahead list counts on it, so only load lists make a chunk certain.
- A merge is judged by its charge, and not by its exact cost. So an affordable merge may be passed
  over, or a more wasteful one chosen.
- An undersized chunk's partner is the one that weighing every partner would give, however large the
  graph is.
- Of two partners with the same charge, the larger is chosen. Any other tie, for a turn or for a
  partner, goes to the earlier chunk. Chunks start in order of their first nodes' names, and a
  merged one takes its partner's place.
- A deferred entry can be opened directly, as by a bookmark, only if it's also listed as an entry
  point. It then counts on nothing being loaded already.
- A node that's loaded only as extra weight doesn't run. So its immediate links aren't loaded for
  its sake, and its deferred links add no routes. It does count as loaded for the entries that come
  later.
- A repeated link or entry point counts once. In a run list's walk, it's the first that counts.
- A broken link is refused even if nothing reaches it.
- Names are compared and ordered by their bytes.
- An allowance for the target of a deferred link that nothing reaches does nothing.
