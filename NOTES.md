# Notes

## Rules that must always hold
1. No part contains a defect that its grade forbids, or wood that's too narrow for it.
2. Parts, waste and blade widths add up exactly to the board's length.
3. A committed cut never moves, and no later cut damages a part that's been committed.
4. No part is cut beyond the quantity ordered, except to replace one that was put back.
5. Every cut is committed before it reaches the saw.
6. Each part that's chosen begins a most valuable plan for the wood seen so far, of those that can
   still be cut in time, unless the search reached the caller's limit.
7. Every call returns, and none panics, once the saw and the order have been accepted.
8. A search stops at the caller's limit, as soon as it has a plan and has finished its current round
   of placings.
9. No part reaches into an end trim, or has a defect that its grade forbids within its margin, even
   in wood that's already committed.
10. While any part is still wanted, no waste is committed that's longer than the longest waste,
    except the rest of a board that's going to the rack (see Putting a part back).
11. What remains of a line is always its quantity, less the parts committed, plus those put back.
    It's never below 0 or above the quantity.
12. A refused call changes nothing.
13. No plan is worth less than the simple plan for the same wood, whatever the search limit. Nor is
    all that a board's end commits. README.md says what the simple plan is.
14. No part is committed for a line while an earlier alike line still wants one. Lines are alike if
    they differ in nothing but quantity.

A chop is a cut, so rules 2, 3 and 5 cover it too.

## Other rules that a user would notice
### The saw and the order
- Lengths, widths and values in a saw or an order run from 1 to 1,000,000,000. A quantity may be 0.
  So may the end trim, a margin and the longest waste, which turns them off.
- Clear forbids every defect. Sound allows stain and small knots. Rustic allows large knots too. No
  grade allows a split or rot. The scanner decides which knots are small.
- A line's longest part is
  `distance - longest_slice - blade_width - max(blade_width, end_trim, margin)`. An order with a
  longer one is refused, even at a quantity of 0. The refusal names the first such line, and that
  line's own longest. The saw's answer for its longest part is for a margin of 0.
- An order can't be changed, except by putting a part back. A new chooser takes back no more of a line
  than it has cut itself. README.md says how to change an order all the same.

### Putting a part back
- One part can be put back on a line between any two calls. The line's remaining count goes up at
  once, so the order isn't filled. The call commits nothing, and what's committed stays.
- It's refused if there's no such line, or if the line's remaining count is its whole quantity.
- The part is planned like any other of its line, beginning with the board that's running. The next
  push or finish can commit it at any place whose first cut hasn't passed the saw by that call. So a
  part that begins right where the committed wood ends only needs its far end to be in time.
- It skips each place whose first cut has passed the saw, and that wood is waste.
- If the order is filled when a part is put back in the middle of a board, the rest of that board
  goes to the rack in one piece, unchopped. That part, and any others put back during that board,
  wait for the next. A board begins with its first accepted slice, and ends with `finish`.

### Where a part may lie
- The wood of an end trim is ordinary waste and kerf.
- A margin may hold kerf, waste or other parts. None is kept from narrow wood, or from a board's ends.
- Nothing is ripped to width: a part is cut from any wood that's wide enough.

### Plans
- A plan only counts the wood that's been seen. It doesn't hold a part back for a later board.
- Until its board ends, a part can be in a plan only once the wood beyond it has been scanned for the
  greatest of the blade's width, the end trim and its own margin.
- Of equally valuable plans, the one whose first part begins soonest is used, then the one whose
  first part is worth most for its length, counting the cut after it but not its margin, and then the
  one whose first part comes earliest in the order.
- Alike lines are planned as separate lines, in the simple plan too. Each part then goes to the
  earliest of them that still wants one, as it's committed.
- A search that reaches the caller's limit uses the better of the simple plan and the best that it
  has found, by the same rule for ties. It's counted either way.
- One plan serves a push for a part and the chops before it. It's held to the simple plan for the
  wood as it was before those chops.
- The limit is for each plan, so a push that commits many parts can take many times as long.

### Cuts
- Where the blade overhangs an end of the board, or the cut before it, only the wood that it removes
  is counted. Such a shaving cut is allowed. So a chop may overhang the board's end, and the cut after
  a chop may be a shaving.
- Waste that would be longer than the longest waste is chopped from its leading end into pieces of
  exactly that length, each followed by a cut, until what's left is no longer.
- Once the order is filled, chopping stops. The rest of that board is one piece of waste, with no
  cut. So is each later board, unless a part is put back before it begins.
- A part falls due at the last slice before any wanted part's first cut could pass the saw. The best
  plan's first part is then committed whole, with the waste before it, and counted off the order. It
  doesn't wait when only the cut just before it is due.
- A chop falls due when one more slice could carry past the saw the place that lies one longest waste
  beyond what's committed. If no part is due, the best plan decides. If the waste before its first
  part needs no chop, that part is committed. Otherwise, or if nothing fits, that one chop is. This
  repeats while anything is due.
- A chop that every plan would make, because no wanted part could begin until after it, is made with
  no search, and never counts as a hurried plan.
