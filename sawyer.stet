// Chooses where to cut a board while it's still being scanned. The caller keeps the scanner and the
// saw. It pushes each slice as it's scanned, and makes the cuts that it gets back.

// A call that stopped, or never returned, would leave a board moving with no cuts.
must not panic
must terminate

import ./cutter { Cutter }
import ./piece { Piece, are_in_turn, counts_down, is_uncut, tiles }
import ./planner { cut_all, plan }
import ./saw_setup { Saw }
import ./scan { Seen, max_position }
import ./wood { Part, Quantity, Slice }

// The part at `index` in the order is longer than `longest`, the most that the saw allows with that
// part's margin.
pub data PartTooLong { index: Size, longest: Int }

pub type BadSlice = no_length | too_long | negative_width | board_too_long

// A line has `nothing_to_put_back` while its whole quantity remains.
pub type BadPutBack = no_such_line | nothing_to_put_back

// Cuts one order from one board after another.
pub type Chooser { pub readonly cutter: Cutter, search_limit: Size, hurried_plans: Int = 0 }
  claim not @cutter.has_ended and @cutter.is_ready()
  claim every method { @search_limit == old @search_limit }

pub spec fn Chooser.is_between_boards(self) -> Bool {
  @cutter.scan.length == 0
    and @cutter.scan.history.is_empty()
    and @cutter.pieces.is_empty()
    and not @cutter.is_for_rack
}

// With an order of up to 100 lines, a search that reaches this limit takes about 10 to 30 ms.
export const default_search_limit = 200_000

// `search_limit` is how many placings of a part one plan may try before it settles for the best so
// far, or the simple plan if that's better. The board doesn't wait, and a few orders would take
// seconds to search in full.
export fn Chooser.new(saw: Saw, order: [Part], search_limit: Size = default_search_limit) -> Chooser
    fails PartTooLong {
  claim fails == order.any(part => part.length > saw.longest_with(part.margin))
  claim if fails PartTooLong { index, longest } {
    index < order.size
      and order[..index].all(part => part.length <= saw.longest_with(part.margin))
      and order[index].length > longest
      and longest == saw.longest_with(order[index].margin)
  }

  claim if succeeds { result.is_between_boards() and result.cutter.saw == saw }
  claim if succeeds { result.search_limit == search_limit }
  claim if succeeds {
    result.cutter.lines.size == order.size and every index, line in result.cutter.lines {
      line.part == order[index] and line.remaining == order[index].quantity
    }
  }

  // Shorter parts would be given such a part's wood before it had all been seen.
  for index, part in order {
    longest = saw.longest_with(part.margin)
    if part.length > longest { fail PartTooLong { index, longest } }
  }

  Chooser { cutter: Cutter.new(saw, order), search_limit }
}

// Takes the board's next slice, and returns the pieces that are now committed, in order along the
// board. Usually there are none. A slice that's refused changes nothing, so send its wood again or
// stop the feed, or a part may have its defects.
export fn Chooser.push(edit self, slice: Slice) -> List<Piece> fails BadSlice {
  spec before = old @cutter
  spec scanned = before.scan.length + slice.length

  claim succeeds
    == (0 < slice.length <= before.saw.longest_slice
      and slice.width >= 0
      and scanned <= max_position)
  claim if fails :no_length { slice.length <= 0 }
  claim if fails :too_long { slice.length > before.saw.longest_slice }
  claim if fails :negative_width { slice.width < 0 }
  claim if fails :board_too_long { scanned > max_position }
  claim if fails { identical(self, old self) }
  claim @cutter.saw == before.saw

  // The claims on Cutter are about the slices that were really pushed, and the pieces that were
  // really returned.
  claim if succeeds {
    @cutter.scan.length == scanned
      and @cutter.scan.history
        == before.scan.history + [Seen { start: before.scan.length, end: scanned, slice }]
  }

  // **Never moves.**
  claim if succeeds { @cutter.pieces == before.pieces + result }

  // **Short waste.**
  claim if succeeds {
    every piece in result { not piece.is_long_waste(before.saw) }
  }

  // **In time.**
  claim if succeeds {
    every piece in result { piece.is_in_time(scanned, before.saw) }
  }

  claim if succeeds { not @cutter.is_due() }

  // **The rack.**
  claim @cutter.is_for_rack == before.is_for_rack
  claim if succeeds and before.is_for_rack { result.is_empty() }

  // **Quantity.**
  claim if succeeds { counts_down(before.lines, result, @cutter.lines) }

  // **In turn.**
  claim if succeeds { are_in_turn(result, @cutter.lines) }

  // **The caller's limit.**
  claim before plan(_, limit, _) { limit == old @search_limit }

  if slice.length <= 0 { fail :no_length }
  if slice.length > @cutter.saw.longest_slice { fail :too_long }
  if slice.width < 0 { fail :negative_width }
  if slice.length > max_position - @cutter.scan.length { fail :board_too_long }

  @cutter.add(slice)

  // Nearly every push ends here, which saves copying an empty list.
  if not @cutter.is_due() { return [] }

  // A part that's missed its first cut counts as due, so only these pushes need to look for one.
  @cutter.skip_missed()
  first_new = @cutter.pieces.size
  spec scanned_in = @cutter

  // Nothing after a plan's first part is committed, since more of the board may show a better use
  // for the rest.
  while @cutter.is_due() {
    invariant @cutter.has_only_added_to(scanned_in)
    decreases @cutter.scan.length - @cutter.scan.front

    planned = if @cutter.needs_plan() {
      plan(@cutter, @search_limit, edit @hurried_plans).first()?.line
    } else {
      none
    }

    @cutter.commit_due(planned)
  }

  copy @cutter.pieces[first_new..]
}

// Ends the board, and returns the rest of its pieces. Call it straight after the last slice, since
// its first cut may be close to the saw. The next slice begins a new board.
export fn Chooser.finish(edit self) -> List<Piece> {
  spec before = old @cutter
  spec board = before.pieces + result

  // **No defects.**
  claim every piece in board { piece.is_good(before.lines, before.scan.history) }

  // **Square ends.**
  claim every piece in board { piece.spares_ends(before.saw.end_trim, before.scan.length) }

  // **It adds up.**
  claim board.sum(piece => piece.length + piece.kerf()) == before.scan.length
  claim tiles(board, before.scan.length)
  claim every piece in board {
    piece.fits_blade(before.saw.blade_width, piece.next_start() == before.scan.length)
  }

  // **Short waste.**
  claim every piece in board {
    if piece.is_long_waste(before.saw) {
      piece.next_start() == before.scan.length and (@is_filled() or before.is_for_rack)
    }
  }

  // **In time.**
  claim every piece in result { piece.is_in_time(before.scan.length, before.saw) }

  // **The rack.**
  claim if before.is_for_rack { is_uncut(result) }

  // **Quantity.**
  claim counts_down(before.lines, result, @cutter.lines)
  claim @is_between_boards() and @cutter.saw == before.saw

  // **In turn.**
  claim are_in_turn(result, @cutter.lines)

  // **The whole plan.** So a board's end is worth as much as the simple plan, if its plan is.
  claim after plan(_, _, _) returned chosen { cut_all(parts: chosen) called }

  // **The caller's limit.**
  claim before plan(_, limit, _) { limit == old @search_limit }

  first_new = @cutter.pieces.size
  @cutter.end_scan()
  @cutter.skip_missed()
  parts = plan(@cutter, @search_limit, edit @hurried_plans)
  spec ended = @cutter
  cut_all(edit @cutter, parts)
  @cutter.waste_rest()

  rest = copy @cutter.pieces[first_new..]

  // This carries the Cutter's claims over to the caller's pieces, and keeps the proof quick.
  prove @cutter.pieces == before.pieces + rest and @cutter.scan.front == before.scan.length
  prove @cutter.has_only_added_to(ended) and counts_down(before.lines, rest, @cutter.lines)
  @cutter.next_board()
  rest
}

// Puts one spoiled part back on the line at `index` in the order, so that it's cut again. Call it
// at any time. It commits nothing, and a call that's refused changes nothing.
//
// The part may be cut from the board that's running. But if the order was filled, the rest of that
// board still comes off in one piece, and any parts that are put back wait for the next.
export fn Chooser.put_back(edit self, index: Int) fails BadPutBack {
  spec before = old @cutter
  spec has_line = 0 <= index < before.lines.size

  claim succeeds == (has_line and before.lines[index].remaining < before.lines[index].part.quantity)
  claim if fails :no_such_line { not has_line }
  claim if fails :nothing_to_put_back { has_line }
  claim if fails { identical(self, old self) }

  // **Quantity.**
  claim @cutter.lines.size == before.lines.size and every at, line in @cutter.lines {
    line.part == before.lines[at].part
      and line.remaining
        == before.lines[at].remaining + if succeeds and at == index { 1 } else { 0 }
  }

  // **Never moves.**
  claim @cutter.pieces == before.pieces and identical(@cutter.scan, before.scan)
  claim @cutter.saw == before.saw

  // **The rack.**
  claim if succeeds {
    @cutter.is_for_rack
      == (before.is_for_rack or (before.scan.length > 0 and (old self).is_filled()))
  }

  line = @cutter.lines.get(index) else fail :no_such_line
  if line.remaining == line.part.quantity { fail :nothing_to_put_back }

  @cutter.put_back(index)
}

// Returns how many of the part at `index` in the order have yet to be committed, or none if there's
// no such part.
export fn Chooser.remaining(self, index: Int) -> Quantity? { @cutter.lines.get(index)?.remaining }

// Returns whether every part that was ordered, or put back, has been committed.
export fn Chooser.is_filled(self) -> Bool { @cutter.is_filled() }

// Returns how many plans have reached the search limit. They keep every rule, and are worth at
// least as much as the simple plan, but may not have been the most valuable.
export fn Chooser.hurried_plans(self) -> Int { @hurried_plans }
