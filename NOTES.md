# Notes

## Open questions
SPEC.md leaves these open. Each has the answer that the library gives today.

- **Which defects does each grade forbid?** Clear forbids them all. Sound allows stain and small
  knots. Rustic allows large knots too. No grade allows a split or rot. The scanner decides which
  knots are small.
- **Does a cut that takes less than a blade's width count as a whole one?** No. Where the blade
  overhangs an end of the board, or the cut before it, only the wood that it removes is counted.
  Such a shaving cut is allowed, so a saw that can't make one isn't catered for.
- **What about a part that's too long to be scanned whole before its first cut is due?** The order
  is refused. Otherwise shorter parts would take its wood, and it would seldom or never be cut.
- **What if the best plan can't be found in time?** The board doesn't wait, and the problem is a
  knapsack, so the caller limits the search. The best plan found by then is used, and the caller
  can see how often that happened.

## Rules that must always hold
1. No part contains a defect that its grade forbids, or wood that's too narrow for it.
2. Parts, waste and blade widths add up exactly to the board's length.
3. A committed cut never moves, and no later cut damages a part that's been committed.
4. No part is cut beyond the quantity ordered.
5. Every cut is committed before it reaches the saw.
6. Each part that's chosen begins a most valuable plan for the wood seen so far, unless the search
   reached the caller's limit.
