# Notes

## Open questions
- **Should chunks be merged if no entry loads both?** They are. That makes fewer chunks, but no load
  list gets shorter: with an allowance of 1,000, a page of size 4 takes on an unrelated one of 900.
  The alternative is to leave such a chunk undersized.
- **Should a merge be judged by its exact cost?** It's judged by a charge, which is never too low.
  Each entry that loads one of the two chunks, and isn't certain to have the other, is charged for
  all of the other. That's too high where the joined chunk would be on every route to the entry, so
  an affordable merge may be passed over, or a more wasteful one chosen. The exact cost would take a
  search of the routes for each pair of chunks.
- **How large a graph has to be merged quickly?** Every partner is weighed for every undersized
  chunk, which can take a minute (README.md has figures). Weighing only some would change the plans.
- **Is the waste allowance for one load list, or for a whole route?** It's taken to be for one
  entry's own load list. A route through three entries may carry the extra weight of all three.
- **Can a deferred entry be opened directly, as by a bookmark?** Only if it's also listed as an
  entry point. It then counts on nothing being loaded already.
- **Does a node run when it's only loaded as extra weight?** It's taken not to. So its immediate
  links aren't loaded for its sake, and its deferred links add no routes.

## What must always hold
1. Every node that an entry needs is in exactly one chunk.
2. An entry has all that it needs, by whichever route it's opened.
3. No entry loads more extra weight than its allowance, and the plan says truly how much it loads.
4. The nodes that no entry reaches are all listed, and none of them is in a chunk.
5. No entry loads a chunk that's certain to be loaded already when it opens, or that it needs
   none of.
6. Nodes that the same entries load are in the same chunk.
7. No chunk is left undersized while it has a merge whose charge every entry can afford.
8. Every valid input gets a plan. Planning never panics, and always ends.

## Other rules
- Of two partners with the same charge, the larger is chosen. Any other tie, for a turn or for a
  partner, goes to the earlier chunk. Chunks start in order of their first nodes' names, and a
  merged one takes its partner's place.
- A node that's loaded as extra weight counts as loaded for the entries that come later.
- A repeated link or entry point counts once. A broken link is refused even if nothing reaches it.
- Names are compared and ordered by their bytes.
- An allowance for the target of a deferred link that nothing reaches does nothing.
