# Notes

## Open questions
SPEC.md leaves these open. Each has the answer that the library gives today.

- **Which defects does each grade forbid?** Clear forbids them all. Sound allows stain and small
  knots. Rustic allows large knots too. No grade allows a split or rot. The scanner decides which
  knots are small.
- **Does a cut that takes less than a blade's width count as a whole one?** No. Where the blade
  overhangs an end of the board, or the cut before it, only the wood that it removes is counted.
  Such a shaving cut is allowed, so a saw that can't make one isn't catered for.
- **What about a part that's too long to be scanned whole before its first cut is due?** The order
  is refused. Otherwise shorter parts would take its wood, and it would seldom or never be cut.
- **What if the best plan can't be found in time?** The board doesn't wait, and the problem is a
  knapsack, so the caller limits the search. The best plan found by then is used, and the caller
  can see how often that happened. Such a plan can lose a rail. If two different rails each need one
  of a board's two clear stretches, a short, valuable part may take the first. That cost one board a
  quarter of its value, even at 100 times the default limit. The alternative is a search that shares
  its limit among a plan's possible first parts.
- **Is the limit for a plan or for a call?** For a plan, so a push that commits many parts can take
  many times as long. Sharing it would bound the call, and give the later parts worse plans.
- **Should a part wait when only the waste before it is due?** It doesn't. After a split end, a slat
  may be committed over the start of a rail that's nearly all been scanned. Committing just the trim
  would save that rail. With 2.4 m rails, a `distance` of 3 m gave 1.4% fewer of them than seeing
  each board whole.

## Rules that must always hold
1. No part contains a defect that its grade forbids, or wood that's too narrow for it.
2. Parts, waste and blade widths add up exactly to the board's length.
3. A committed cut never moves, and no later cut damages a part that's been committed.
4. No part is cut beyond the quantity ordered.
5. Every cut is committed before it reaches the saw.
6. Each part that's chosen begins a most valuable plan for the wood seen so far, unless the search
   reached the caller's limit.
7. Every call returns, and none panics, once the saw and the order have been accepted.
8. A search stops at the caller's limit, as soon as it has a plan and has finished its current round
   of placings.

## Other rules that a user would notice
- A part is chosen at the last slice before any wanted part's first cut could pass the saw. The
  chosen part is then committed whole, with the waste before it, and counted off the order.
- The longest part that can be ordered is `distance - longest_slice - 2 * blade_width`.
- A plan only counts the wood that's been seen. It doesn't hold a part back for a later board.
- Of equally valuable plans, the one whose first part begins soonest is used, then the one whose
  first part is worth most for its length, counting the cut after it, and then the one whose first
  part comes earliest in the order.
- A part may begin or end right at a defect, or at an end of the board. To keep a margin or square
  an end, the scanner reports that wood as defective.
- Nothing is ripped to width: a part is cut from any wood that's wide enough.
- Waste isn't chopped up, however long it is. Once the order is filled, each board is one piece of
  waste, with no cut.
- An order can't be changed, and a committed part can't be put back, as after a jam. Make a new
  chooser between boards, from what `remaining` says.
- Lengths, widths and values in a saw or an order run from 1 to 1,000,000,000. A quantity may be 0.
