// Chooses where to cut a board while it's still being scanned. The caller keeps the scanner and the
// saw. It pushes each slice as it's scanned, and makes the cuts that it gets back.

// A call that stopped, or never returned, would leave a board moving with no cuts.
must not panic
must terminate

part proofs/sawyer

import ./cutter { Cutter }
import ./demand { Demand }
import ./line { Line, wanted }
import ./piece { Piece, are_in_turn, counts_down, is_uncut, tiles }
import ./placing { Placing, uses }
import ./saw_setup { Saw }
import ./scan { Seen, has_room, max_position }
import ./search { best_plan }
import ./wood { Part, Quantity, Slice, are_alike }

// The part at `index` in the order is longer than `longest`, the most that the saw allows with that
// part's margin.
pub data PartTooLong { index: Size, longest: Int }

pub type BadSlice = no_length | too_long | negative_width | board_too_long

// A line has `nothing_to_put_back` while its whole quantity remains.
pub type BadPutBack = no_such_line | nothing_to_put_back

// Cuts one order from one board after another.
pub type Chooser { pub readonly cutter: Cutter, search_limit: Size, hurried_plans: Int = 0 }
  claim not @cutter.has_ended and @cutter.is_ready()
  claim every method { @search_limit == old @search_limit }

pub spec fn Chooser.is_between_boards(self) -> Bool {
  @cutter.scan.length == 0
    and @cutter.scan.history.is_empty()
    and @cutter.pieces.is_empty()
    and not @cutter.is_for_rack
}

// With an order of up to 100 lines, a search that reaches this limit takes about 10 to 30 ms.
export const default_search_limit = 200_000

// `search_limit` is how many placings of a part one plan may try before it settles for the best so
// far, or the simple plan if that's better. The board doesn't wait, and a few orders would take
// seconds to search in full.
export fn Chooser.new(saw: Saw, order: [Part], search_limit: Size = default_search_limit) -> Chooser
    fails PartTooLong {
  claim fails == order.any(part => part.length > saw.longest_with(part.margin))
  claim if fails PartTooLong { index, longest } {
    index < order.size
      and order[..index].all(part => part.length <= saw.longest_with(part.margin))
      and order[index].length > longest
      and longest == saw.longest_with(order[index].margin)
  }

  claim if succeeds { result.is_between_boards() and result.cutter.saw == saw }
  claim if succeeds { result.search_limit == search_limit }
  claim if succeeds {
    result.cutter.lines.size == order.size and every index, line in result.cutter.lines {
      line.part == order[index] and line.remaining == order[index].quantity
    }
  }

  // Shorter parts would be given such a part's wood before it had all been seen.
  for index, part in order {
    longest = saw.longest_with(part.margin)
    if part.length > longest { fail PartTooLong { index, longest } }
  }

  Chooser { cutter: Cutter.new(saw, order), search_limit }
}

// Takes the board's next slice, and returns the pieces that are now committed, in order along the
// board. Usually there are none. A slice that's refused changes nothing, so send its wood again or
// stop the feed, or a part may have its defects.
export fn Chooser.push(edit self, slice: Slice) -> List<Piece> fails BadSlice {
  spec before = old @cutter
  spec scanned = before.scan.length + slice.length

  claim succeeds
    == (0 < slice.length <= before.saw.longest_slice
      and slice.width >= 0
      and scanned <= max_position)
  claim if fails :no_length { slice.length <= 0 }
  claim if fails :too_long { slice.length > before.saw.longest_slice }
  claim if fails :negative_width { slice.width < 0 }
  claim if fails :board_too_long { scanned > max_position }
  claim if fails { identical(self, old self) }
  claim @cutter.saw == before.saw

  // The claims on Cutter are about the slices that were really pushed, and the pieces that were
  // really returned.
  claim if succeeds {
    @cutter.scan.length == scanned
      and @cutter.scan.history
        == before.scan.history + [Seen { start: before.scan.length, end: scanned, slice }]
  }

  // **Never moves.**
  claim if succeeds { @cutter.pieces == before.pieces + result }

  // **Short waste.**
  claim if succeeds {
    every piece in result { not piece.is_long_waste(before.saw) }
  }

  // **In time.**
  claim if succeeds {
    every piece in result { piece.is_in_time(scanned, before.saw) }
  }

  claim if succeeds { not @cutter.is_due() }

  // **The rack.**
  claim @cutter.is_for_rack == before.is_for_rack
  claim if succeeds and before.is_for_rack { result.is_empty() }

  // **Quantity.**
  claim if succeeds { counts_down(before.lines, result, @cutter.lines) }

  // **In turn.**
  claim if succeeds { are_in_turn(result, @cutter.lines) }

  // **The caller's limit.**
  claim before plan(_, limit, _) { limit == old @search_limit }

  if slice.length <= 0 { fail :no_length }
  if slice.length > @cutter.saw.longest_slice { fail :too_long }
  if slice.width < 0 { fail :negative_width }
  if slice.length > max_position - @cutter.scan.length { fail :board_too_long }

  @cutter.add(slice)

  // Nearly every push ends here, which saves copying an empty list.
  if not @cutter.is_due() { return [] }

  // A part that's missed its first cut counts as due, so only these pushes need to look for one.
  @cutter.skip_missed()
  first_new = @cutter.pieces.size
  spec scanned_in = @cutter

  // Nothing after a plan's first part is committed, since more of the board may show a better use
  // for the rest.
  while @cutter.is_due() {
    invariant @cutter.has_only_added_to(scanned_in)
    decreases @cutter.scan.length - @cutter.scan.front

    planned = if @cutter.needs_plan() {
      plan(@cutter, @search_limit, edit @hurried_plans).first()?.line
    } else {
      none
    }

    @cutter.commit_due(planned)
  }

  copy @cutter.pieces[first_new..]
}

// Ends the board, and returns the rest of its pieces. Call it straight after the last slice, since
// its first cut may be close to the saw. The next slice begins a new board.
export fn Chooser.finish(edit self) -> List<Piece> {
  spec before = old @cutter
  spec board = before.pieces + result

  // **No defects.**
  claim every piece in board { piece.is_good(before.lines, before.scan.history) }

  // **Square ends.**
  claim every piece in board { piece.spares_ends(before.saw.end_trim, before.scan.length) }

  // **It adds up.**
  claim board.sum(piece => piece.length + piece.kerf()) == before.scan.length
  claim tiles(board, before.scan.length)
  claim every piece in board {
    piece.fits_blade(before.saw.blade_width, piece.next_start() == before.scan.length)
  }

  // **Short waste.**
  claim every piece in board {
    if piece.is_long_waste(before.saw) {
      piece.next_start() == before.scan.length and (@is_filled() or before.is_for_rack)
    }
  }

  // **In time.**
  claim every piece in result { piece.is_in_time(before.scan.length, before.saw) }

  // **The rack.**
  claim if before.is_for_rack { is_uncut(result) }

  // **Quantity.**
  claim counts_down(before.lines, result, @cutter.lines)
  claim @is_between_boards() and @cutter.saw == before.saw

  // **In turn.**
  claim are_in_turn(result, @cutter.lines)

  // **The whole plan.** So a board's end is worth as much as the simple plan, if its plan is.
  claim after plan(_, _, _) returned chosen { cut_all(parts: chosen) called }

  // **The caller's limit.**
  claim before plan(_, limit, _) { limit == old @search_limit }

  first_new = @cutter.pieces.size
  @cutter.end_scan()
  @cutter.skip_missed()
  parts = plan(@cutter, @search_limit, edit @hurried_plans)
  spec ended = @cutter
  cut_all(edit @cutter, parts)
  @cutter.waste_rest()

  rest = copy @cutter.pieces[first_new..]

  // This carries the Cutter's claims over to the caller's pieces, and keeps the proof quick.
  prove @cutter.pieces == before.pieces + rest and @cutter.scan.front == before.scan.length
  prove @cutter.has_only_added_to(ended) and counts_down(before.lines, rest, @cutter.lines)
  @cutter.next_board()
  rest
}

// Puts one spoiled part back on the line at `index` in the order, so that it's cut again. Call it
// at any time. It commits nothing, and a call that's refused changes nothing.
//
// The part may be cut from the board that's running. But if the order was filled, the rest of that
// board still comes off in one piece, and any parts that are put back wait for the next.
export fn Chooser.put_back(edit self, index: Int) fails BadPutBack {
  spec before = old @cutter
  spec has_line = 0 <= index < before.lines.size

  claim succeeds == (has_line and before.lines[index].remaining < before.lines[index].part.quantity)
  claim if fails :no_such_line { not has_line }
  claim if fails :nothing_to_put_back { has_line }
  claim if fails { identical(self, old self) }

  // **Quantity.**
  claim @cutter.lines.size == before.lines.size and every at, line in @cutter.lines {
    line.part == before.lines[at].part
      and line.remaining
        == before.lines[at].remaining + if succeeds and at == index { 1 } else { 0 }
  }

  // **Never moves.**
  claim @cutter.pieces == before.pieces and identical(@cutter.scan, before.scan)
  claim @cutter.saw == before.saw

  // **The rack.**
  claim if succeeds {
    @cutter.is_for_rack
      == (before.is_for_rack or (before.scan.length > 0 and (old self).is_filled()))
  }

  line = @cutter.lines.get(index) else fail :no_such_line
  if line.remaining == line.part.quantity { fail :nothing_to_put_back }

  @cutter.put_back(index)
}

// Returns how many of the part at `index` in the order have yet to be committed, or none if there's
// no such part.
export fn Chooser.remaining(self, index: Int) -> Quantity? { @cutter.lines.get(index)?.remaining }

// Returns whether every part that was ordered, or put back, has been committed.
export fn Chooser.is_filled(self) -> Bool { @cutter.is_filled() }

// Returns how many plans have reached the search limit. They keep every rule, and are worth at
// least as much as the simple plan, but may not have been the most valuable.
export fn Chooser.hurried_plans(self) -> Int { @hurried_plans }

// Plans the wood that's been seen and isn't committed yet.
fn plan(cutter: Cutter, search_limit: Size, edit hurried_plans: Int) -> List<Placing> {
  proved require cutter.is_on_time()

  // **No needless search.** The board is moving, and the answer would make no difference.
  proved require cutter.has_ended or not cutter.is_chop_certain()
  claim can_follow(cutter, result)
  claim if cutter.is_for_rack { result.is_empty() }
  claim if any index in 0..cutter.lines.size { cutter.can_cut(index) } { not result.is_empty() }
  claim before best_plan(_, _, _, limit) { limit == search_limit }

  blade_width = cutter.saw.blade_width

  // A board may be shorter than its trim.
  end = max(cutter.usable_end(0) + blade_width, 0)
  var demands = List<Demand>()
  for index, line in cutter.lines {
    invariant every demand in demands { demand.line < index and is_true_to(cutter, demand) }
    invariant demands.is_empty() == every earlier in 0..index { not cutter.can_cut(earlier) }

    if not cutter.can_cut(index) { continue }

    demands.push(Demand {
      line: index,
      span: line.part.length + blade_width,
      value: line.part.value,
      quantity: line.remaining,
      starts: cutter.scan.starts(line.part, line.start, cutter.usable_end(line.part.margin)),
    })
  }

  best = best_plan(demands, cutter.scan.front, end, search_limit)
  if best.is_hurried { hurried_plans = hurried_plans.saturating_add(1) }
  best.parts
}

// Commits every part of a plan.
fn cut_all(edit cutter: Cutter, parts: [Placing]) {
  spec lines = old cutter.lines

  proved require cutter.is_on_time() and can_follow(cutter, parts)
  proved require parts.is_empty() or not cutter.is_for_rack
  claim cutter.has_only_added_to(old cutter)
  claim cutter.pieces == old cutter.pieces or not parts.is_empty()

  // A part may go to an alike line, but none is dropped, so the plan loses none of its value.
  claim every part: Part {
    wanted(cutter.lines, part) == wanted(lines, part) - planned(parts, lines, part)
  }

  for at, placing in parts {
    invariant cutter.has_only_added_to(old cutter)
    invariant at == parts.size or cutter.scan.front <= parts[at].start
    invariant every part: Part {
      wanted(cutter.lines, part) == wanted(lines, part) - planned(parts[..at], lines, part)
    }

    spec part = lines[placing.line].part
    proof plan_is_wanted(old cutter, parts, at)
    index = cutter.line_in_turn(placing.line)
    proof alike_has_room(cutter.scan.history, part, cutter.lines[index].part, placing.start)
    prove cutter.lines[index].start <= placing.start
    spec before = cutter.lines
    cutter.cut(index)
    proof one_less_wanted(before, cutter.lines, index)
  }
}

// How many of the parts are for lines that are alike to this part's.
spec fn planned(parts: [Placing], lines: [Line], part: Part) -> Int {
  parts.count(placing => lines.get(placing.line) is some(line) and are_alike(line.part, part))
}

// Whether the demand is true to its line of the order, and has somewhere to go.
spec fn is_true_to(cutter: Cutter, demand: Demand) -> Bool {
  line = cutter.lines.get(demand.line) else return false
  demand.is_wanted()
    and demand.span == line.part.length + cutter.saw.blade_width
    and demand.quantity == line.remaining
    and every start: Int {
      if demand.can_start_at(start) {
        line.start <= start <= cutter.usable_end(line.part.margin) - line.part.length
          and has_room(cutter.scan.history, line.part, start)
      }
    }
}

// Whether each part has room where it's placed, after the one before it, and is still wanted by
// then.
spec fn can_follow(cutter: Cutter, parts: [Placing]) -> Bool {
  every at, placing in parts {
    cutter.lines.get(placing.line) is some(line)
      and line.start <= placing.start <= cutter.usable_end(line.part.margin) - line.part.length
      and has_room(cutter.scan.history, line.part, placing.start)
      and placing.end == placing.start + line.part.length + cutter.saw.blade_width
      and (at == 0 or parts[at - 1].end <= placing.start)
      and uses(parts[..at], placing.line) < line.remaining
  }
}
