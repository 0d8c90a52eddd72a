# Reviews

## 2027-01-08, of 90ba7f0
**No bug found.**

### What was tried
All of it went through C, against a release that was built as README.md says.
- 60,000 random jobs of four boards, beside a model written from NOTES.md. Boards ran to 12 m, in
  units from 1 mm to 10 nm, with up to 51 lines, many ties, the three settings, refused slices and
  140,000 put-backs. Every push gave the model's pieces, and every `finish` a most valuable plan.
- 128,000 boards with one or two places for a part that's worth more than the rest of the order, at
  search limits under 300. It never lost one.
- Fields of a saw or a part out of range, bad grades, extreme indexes, an empty order, an empty board,
  the largest lengths, and four choosers on four threads. Valgrind found no error or leak.
- Orders of 3 to 1,000 lines that are hard to search, in 10 mm slices. The slowest call took 39 ms
  with up to 100 lines, and 0.4 s with 1,000.

### For the owner to decide
None of these breaks a stated rule, but each could hurt. Unless it says otherwise, the blade is 4, the
distance 3000, the longest slice 10, and the search limit the default. A rail is 2400, clear and worth
100, and a support is 400, sound and worth 8.

1. **An order of 11 lines can lose a rail at the default limit.** The distance is 8000. Order one
   clear 2400 worth 10,000, one clear 2300 worth 9,000, one sound 300 worth 1,500, and four each of
   sound 200, 215, … 305, each worth its length. A board of 2400 flawless, 1200 of small knot and 2400
   flawless gives one rail and 14,740, and counts a hurried plan. A limit of 20,000,000 gives both
   rails and 21,465, in 47 ms. That's a loss of 31%, where NOTES.md speaks of a quarter.
2. **A part that's committed early can cost a rail.** Order a rail, and a sound 900 worth 25. The board
   is 60 of rot, 800 of small knot, 2400 flawless and 300 of rot. At 3050 the 900 is committed from
   60, over the rail's start, though only the cut at 56 was due. A distance of 7000 gives the rail. An
   earlier ticket chose this rule, but README.md doesn't warn of it.
3. **A second press of the button cuts a part too many, and can't be undone.** Cut an order of two
   rails, spoil one, and put it back twice. Both calls are accepted, and four rails are cut in all.
4. **A part that's put back can't use wood that has passed the saw uncut.** This is the open question
   in NOTES.md. With a rail still wanted, push 1000 of small knot and 3000 of large knot, put a support
   back, and finish. The board is one piece of waste. Rule 5 seems to leave no other answer.
5. **At a board's end, only the first part follows the rule for ties.** With three alike lines of two
   supports, a flawless board of 1300 gives lines 0, 2 and 2. Someone who lists the urgent line first
   would expect 0, 0 and 1. The value is the same.
6. **Nothing limits a call's time, and the board keeps moving.** With 100 lines of 50 to 70 mm parts
   priced by length, in micrometers, and a distance of 7 m, a push of a 6 m slice took 1.9 s. In 10 mm
   slices, none took over 33 ms. One plan at a limit of 20,000,000 took 1.6 s and 190 MB.
7. **A search limit of `INT64_MAX`, meant as "no limit", aborts the process** in `sawyer_Chooser_new`.
   The header gives the range, which ends at 2^56. The `sawyer_try_` form reports it instead.
