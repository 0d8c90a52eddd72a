# Notes

## Rules that must always hold
1. No part contains wood that's too narrow for it, or reaches into an end trim. No defect that its
   grade forbids lies in it or within its margin, even in wood that's already committed.
2. Parts, waste and blade widths add up exactly to the board's length.
3. Every cut, chops included, is committed before it reaches the saw, and then never moves. No later
   cut damages a part that's been committed.
4. What remains of a line is its quantity, less the parts committed, plus those put back. It's never
   below 0 or above the quantity, so no part is cut beyond the order except for one that was put back.
5. No part is committed for a line while an earlier alike line still wants one.
6. Each part that's chosen begins a most valuable plan for the wood seen so far, of those that can
   still be cut in time, unless the search reached the caller's limit. Whatever the limit, no plan is
   worth less than the simple plan for the same wood, and nor is all that a board's end commits.
7. A search stops at the caller's limit, as soon as it has a plan and has finished its current round
   of placings.
8. While any part is still wanted, no waste is committed that's longer than the longest waste, except
   the rest of a board that's going to the rack.
9. Every call returns, and none panics, once the saw and the order have been accepted.
10. A refused call changes nothing.

## Other rules that a user would notice
README.md gives the rest, and explains the terms.

### Wood and cuts
- The scanner decides which knots are small.
- Nothing is ripped to width. A part is cut from any wood that's wide enough.
- The blade may overhang an end of the board, or the cut before it, and so remove only a shaving. That
  goes for a chop at the board's end too, and for the cut after a chop.

### When cuts are committed
- A part's first cut is the one in front of it. If it begins right where the committed wood ends, its
  first cut is the one at its far end.
- When a part is due, the best plan's first part is committed with the waste before it, and counted
  off the order. It doesn't wait when only the cut in front of it is due.
- A chop falls due when one more slice could carry past the saw the place that lies one longest waste
  beyond what's committed. If no part is due, and the waste before the best plan's first part needs no
  chop, that part is committed. If it does need one, or if nothing fits, that one chop is.
- A push goes on committing until nothing is due.

### Plans
- A plan doesn't hold a part back for a later board.
- Until its board ends, a part can be in a plan only once the wood beyond it has been scanned for the
  greatest of the blade's width, the end trim and its own margin.
- Of equally valuable plans, the one whose first part begins soonest is used, then the one whose
  first part is worth most for its length, counting the cut after it but not its margin, and then the
  one whose first part comes earliest in the order.
- A hurried plan is the better of the simple plan and the best that the search has found, by the same
  rule for ties. It's counted either way.
- Alike lines are planned as separate lines, in the simple plan too. They only take turns as their
  parts are committed.
- One plan serves a push for a part and the chops before it. It's held to the simple plan for the
  wood as it was before those chops.
