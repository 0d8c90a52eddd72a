# Reviews

## 2027-01-08, of 90ba7f0
**No bug found.**

### What was tried
All of it went through C, against a release that was built as README.md says.
- 60,000 random jobs of four boards, beside a model written from NOTES.md. Boards ran to 12 m, in
  units from 1 mm to 10 nm, with up to 51 lines, many ties, the three settings, refused slices and
  140,000 put-backs. Every push gave the model's pieces, and every `finish` a most valuable plan.
- 128,000 boards with one or two places for a part that's worth more than the rest of the order, at
  search limits under 300. It never lost one.
- Fields of a saw or a part out of range, bad grades, extreme indexes, an empty order, an empty board,
  the largest lengths, and four choosers on four threads. Valgrind found no error or leak.
- Orders of 3 to 1,000 lines that are hard to search, in 10 mm slices. The slowest call took 39 ms
  with up to 100 lines, and 0.4 s with 1,000.

### For the owner to decide
None of these breaks a stated rule, but each could hurt. Unless it says otherwise, the blade is 4, the
distance 3000, the longest slice 10, and the search limit the default. A rail is 2400, clear and worth
100, and a support is 400, sound and worth 8.

1. **An order of 11 lines can lose a rail at the default limit.** The distance is 8000. Order one
   clear 2400 worth 10,000, one clear 2300 worth 9,000, one sound 300 worth 1,500, and four each of
   sound 200, 215, … 305, each worth its length. A board of 2400 flawless, 1200 of small knot and 2400
   flawless gives one rail and 14,740, and counts a hurried plan. A limit of 20,000,000 gives both
   rails and 21,465, in 47 ms. That's a loss of 31%, where NOTES.md speaks of a quarter.
2. **A part that's committed early can cost a rail.** Order a rail, and a sound 900 worth 25. The board
   is 60 of rot, 800 of small knot, 2400 flawless and 300 of rot. At 3050 the 900 is committed from
   60, over the rail's start, though only the cut at 56 was due. A distance of 7000 gives the rail. An
   earlier ticket chose this rule, but README.md doesn't warn of it.
3. **A second press of the button cuts a part too many, and can't be undone.** Cut an order of two
   rails, spoil one, and put it back twice. Both calls are accepted, and four rails are cut in all.
4. **A part that's put back can't use wood that has passed the saw uncut.** This is the open question
   in NOTES.md. With a rail still wanted, push 1000 of small knot and 3000 of large knot, put a support
   back, and finish. The board is one piece of waste. Rule 5 seems to leave no other answer.
5. **At a board's end, only the first part follows the rule for ties.** With three alike lines of two
   supports, a flawless board of 1300 gives lines 0, 2 and 2. Someone who lists the urgent line first
   would expect 0, 0 and 1. The value is the same.
6. **Nothing limits a call's time, and the board keeps moving.** With 100 lines of 50 to 70 mm parts
   priced by length, in micrometers, and a distance of 7 m, a push of a 6 m slice took 1.9 s. In 10 mm
   slices, none took over 33 ms. One plan at a limit of 20,000,000 took 1.6 s and 190 MB.
7. **A search limit of `INT64_MAX`, meant as "no limit", aborts the process** in `sawyer_Chooser_new`.
   The header gives the range, which ends at 2^56. The `sawyer_try_` form reports it instead.

## 2027-01-08, of 9ae7831
**No bug found.** This second review looked where the one above didn't.

### What was tried
All of it went through C or C++, against a release that was built as README.md says.
- 40,000 random jobs, with one thing changed at a time. No piece changed with a line of quantity 0,
  quantities of `INT64_MAX` in place of 200, jitter in the widths, several defects in a slice, or a
  new chooser between boards. A board that's seen whole kept its value when it was turned end for
  end or chopped, and when the order was shuffled or a line was split in two. Another unit of length
  or of value never changed a board's value, though it can change the plan among ties at its end.
- 7,200 boards that were built from a known best answer, for orders of 3 to 40 lines. All but 29 gave
  that value. Those 29 were counted as hurried, and were at most 3.5% short.
- Failing each allocation in turn, 22,184 in all, with a heap and without. The `sawyer_try_` call
  always reported it, and every piece before it was right. The chooser was moved after each push.
- 300,000 boards through one chooser, whose memory stayed level, and a board of 1,000 km, whose pushes
  didn't slow down. Slices of 0.1 mm with jittering widths and 100 lines took at most 4 ms a call.
- machine.c under seven sets of compiler flags, including the address and undefined-behavior
  sanitizers. Each gave machine.txt.

### For the owner to decide
None of these breaks a stated rule. The saw, the rail and the limit are as in the review above.

1. **A new chooser can't take back a part that the old one cut.** NOTES.md says to change an order by
   making a new chooser from `remaining`. Order two rails, cut one from a board of 2500, and do that.
   If that rail is then found chipped, the put-back is refused with `nothing_to_put_back`. The next
   board fills the order, with one good rail of two. The cure is yet another chooser, with one more.
2. **A line worth 1, or a short longest waste, can cost a rail.** Order a rail, and a sound 900 worth
   25. A board of 800 of small knot, 2400 flawless and 400 of rot gives the rail. Add a line for one
   sound 100 worth 1: at 3100 the 900 is committed from 0, over the rail's start, and the board is
   worth 26. A longest waste of 200, without that line, does the same at 3200. README.md warns of
   the second but not the first. On 20,000 random boards with rails, sound slats and supports, a
   longest waste of 300 cost no rails, and one of 100 cost 1% of them.
3. **One line of rails can lose one at the default limit, if it has more than two places.** NOTES.md
   only gives the case of two different rails. The distance is 7000. Order four clear 600 worth
   100,000, one sound 200 worth 45,000, and four each of sound 200, 215, … 275, each worth its length.
   The board has four flawless 600s, with 1100, 1300 and 1300 of small knot between them. It gives
   three of the four and 349,010, and counts a hurried plan. A limit of 20,000,000 gives all four
   and 448,415, in 44 ms. Of 6,000 such jobs 183 lost one, and each counted a hurried plan.
4. **After a refused slice, the chooser carries on as if that wood weren't there.** Push 1200
   flawless, 10 of rot with a width of -1, and 1300 flawless. The rot is refused, and `finish` gives a
   rail from 0, which on the real board has the rot in it. README.md says to stop the feed, but only
   warns of wrong positions. Sending that slice again with a width of 0 would keep the board right.
5. **A margin isn't kept from a width of 0,** which wood.stet says to report where there's no good
   wood. With a margin of 30, a board of 100 at width 0, 2400 flawless and 100 at width 0 gives a rail
   that touches both. So a scanner has to report a hole as a split or rot too, to get the margin.
6. **Each chop can cost a whole search, and the times add up.** Take 100 lines of three 200 to 600 mm
   parts, priced by length, in micrometers, and a distance of 3.5 m. A board of 2.5 m of rot and 3.5 m
   flawless takes 22 ms in all with no longest waste, 0.13 s at 300 mm and 2.1 s at 10 mm. No call
   took over 25 ms, so allowing for the slowest call in `distance` doesn't cover the delay.
