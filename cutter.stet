// Commits cuts, and counts down the order. It's told which part to cut next, and it places that
// part itself, so the library's safety doesn't depend on the search that chooses it.

part proofs/cutter

import ./line { Line, wanted }
import ./piece { Cut, Piece, are_in_turn, counts_down, is_uncut, tiles }
import ./saw_setup { Saw }
import ./scan { Scan, Stretch, has_room, max_position }
import ./wood { Part, Setting, Slice, are_alike, grade_of }

pub type Cutter {
  pub readonly saw: Saw,
  pub readonly lines: List<Line>,
  pub readonly scan: Scan,
  // What's been committed of this board.
  pub readonly pieces: List<Piece> = [],
  // Whether the scanner has seen the end of this board.
  pub readonly has_ended: Bool = false,
  // Whether a part was put back during this board while the order was filled. The rest of the board
  // then comes off in one piece, and whatever remains of the order waits for the next.
  pub readonly is_for_rack: Bool = false,
  // Whether any part has been put back since the last board ended. Only the claims keep this.
  pub readonly has_put_back: ProofOnly<Bool> = proof_only(false),
}
  // **Quantity.**
  claim every line in @lines { line.remaining <= line.part.quantity }
  claim every line in @lines { line.part.length <= @saw.longest_with(line.part.margin) }
  claim every line in @lines {
    @saw.usable_start(@scan.front)
        <= line.start
        <= max(@scan.length + line.part.margin, @saw.end_trim)
      and has_room(@scan.history, line.part, line.start)
  }
  // No sooner place has room, so no good wood is passed over, unless it was already too late for a
  // part that was put back.
  claim every line in @lines {
    @scan.is_for(line.part) and every sooner in @saw.usable_start(@scan.front)..line.start {
      not has_room(@scan.history, line.part, sooner)
        or (@has_put_back and @is_too_late(line.part, sooner))
    }
  }
  // **No defects.**
  claim every piece in @pieces { piece.is_good(@lines, @scan.history) }
  // No slice that's still to come can be in a committed part's margin.
  claim @has_ended or every piece in @pieces { piece.margin_ends_by(@lines, @scan.length) }
  // **Square ends.**
  claim every piece in @pieces { piece.spares_ends(@saw.end_trim, @scan.length) }
  // **It adds up.**
  claim @pieces.sum(piece => piece.length + piece.kerf()) == @scan.front
  claim tiles(@pieces, @scan.front)
  claim every piece in @pieces {
    piece.fits_blade(@saw.blade_width, @has_ended and piece.next_start() == @scan.length)
  }
  // **Short waste.** Only a board's last piece can be too long, and only once the order has been
  // filled.
  claim every piece in @pieces {
    if piece.is_long_waste(@saw) {
      @has_ended
        and piece.next_start() == @scan.length
        and (@is_for_rack or every line in @lines { line.remaining == 0 })
    }
  }
  // **In time.** Only a part that was put back can have missed its first cut.
  claim @has_put_back or (@is_on_time() and not @is_for_rack)
  // No chop has been missed.
  claim @saw.longest_waste == 0
    or @is_for_rack
    or @scan.front + @saw.longest_waste >= @scan.length - @saw.distance
    or every line in @lines { line.remaining == 0 }

// Whether no part that's wanted has missed its first cut.
pub spec fn Cutter.is_on_time(self) -> Bool {
  every line in @lines {
    line.remaining == 0 or not @is_too_late(line.part, line.start)
  }
}

// Whether the first cut that the part would need, if it began at `start`, has passed the saw.
spec fn Cutter.is_too_late(self, part: Part, start: Int) -> Bool {
  first_cut = if start == @scan.front { start + part.length } else { start - @saw.blade_width }
  first_cut < @scan.length - @saw.distance
}

// Whether this is `before` with more pieces, each committed in time and taken off the order.
pub spec fn Cutter.has_only_added_to(self, before: Cutter) -> Bool {
  if @pieces.size < before.pieces.size or @lines.size != before.lines.size { return false }

  added = @pieces[before.pieces.size..]
  @pieces == before.pieces + added
    and @saw == before.saw
    and @has_ended == before.has_ended
    and @is_for_rack == before.is_for_rack
    and (@is_on_time() or not before.is_on_time())
    and @scan.length == before.scan.length
    and @scan.history == before.scan.history
    and (every piece in added { piece.is_in_time(@scan.length, @saw) })
    and counts_down(before.lines, added, @lines)
    and are_in_turn(added, @lines)
}

pub fn Cutter.new(saw: Saw, parts: [Part]) -> Cutter {
  proved require every part in parts { part.length <= saw.longest_with(part.margin) }

  lines = parts.map(part => Line { part, remaining: part.quantity, start: saw.end_trim })
  Cutter { saw, lines, scan: Scan.new(parts) }
}

// Whether another slice can be taken. Nothing is due, except perhaps a part that was put back.
pub spec fn Cutter.is_ready(self) -> Bool {
  not @is_chop_due() and (@has_put_back or not @is_part_due())
}

pub fn Cutter.add(edit self, slice: Slice) {
  require 0 < slice.length <= max_position - @scan.length, slice.width >= 0, not @has_ended
  proved require slice.length <= @saw.longest_slice and @is_ready()

  start = @scan.length
  @scan.add(slice)

  added = Stretch { start, end: @scan.length, grade: grade_of(slice.defects), width: slice.width }
  for edit line in @lines {
    if line.part.accepts(added.grade, added.width) { continue }
    line.start = added.clear_start(line.part, line.start)
  }
}

// Has one more of this line's parts wanted. Its first cut may have passed the saw while it wasn't,
// so call `skip_missed` before committing anything.
pub fn Cutter.put_back(edit self, index: Size) {
  proved require index < @lines.size and @lines[index].remaining < @lines[index].part.quantity
  proved require not @has_ended

  if @scan.length > 0 and @is_filled() { @is_for_rack = true }
  @lines[index].remaining += 1
  @has_put_back = proof_only(true)
}

// Moves each wanted part whose first cut has passed the saw to the first place that's still in
// time.
pub fn Cutter.skip_missed(edit self) {
  claim @is_on_time() and counts_down(old @lines, [], @lines)

  passed = @scan.length - @saw.distance
  for edit line in @lines {
    if line.remaining > 0 and line.first_cut(@scan.front, @saw) < passed {
      line.start = @scan.earliest_start(line.part, passed + @saw.blade_width)
    }
  }
}

pub fn Cutter.is_filled(self) -> Bool { @lines.all(line => line.remaining == 0) }

// Returns whether something has to be committed before the next slice.
pub fn Cutter.is_due(self) -> Bool { @is_part_due() or @is_chop_due() }

// Returns whether a plan could change what's due, because a wanted part could begin in that wood or
// just after its last cut. If not, it's all chops that every plan would make.
pub fn Cutter.needs_plan(self) -> Bool {
  @lines.any(line => line.remaining > 0 and line.start - @saw.blade_width < @deadline())
}

// One more slice could carry any place before this past the saw.
fn Cutter.deadline(self) -> Int { @scan.length + @saw.longest_slice - @saw.distance }

fn Cutter.is_chop_due(self) -> Bool { @needs_chop(@deadline()) }

// Whether the next thing due is a chop that every plan would make, because no wanted part could
// begin until after it.
pub spec fn Cutter.is_chop_certain(self) -> Bool {
  after_chop = @scan.front + @saw.longest_waste + @saw.blade_width
  @is_chop_due() and not @is_part_due() and every line in @lines {
    line.remaining == 0 or every start in @saw.usable_start(@scan.front)..after_chop {
      not has_room(@scan.history, line.part, start) or @is_too_late(line.part, start)
    }
  }
}

// Returns whether waste from what's committed up to `end` would have to be chopped.
fn Cutter.needs_chop(self, end: Int) -> Bool {
  @saw.longest_waste > 0
    and @scan.front + @saw.longest_waste < end
    and not @is_for_rack
    and not @is_filled()
}

// Returns whether a part has to be chosen now, because after one more slice it might be too late
// for the first cut of one that's wanted.
fn Cutter.is_part_due(self) -> Bool {
  deadline = @deadline()

  // No first cut can be this soon, so most pushes needn't look at the lines.
  if deadline <= @scan.front - @saw.blade_width or @is_for_rack { return false }

  @lines.any(line => line.remaining > 0 and line.first_cut(@scan.front, @saw) < deadline)
}

pub fn Cutter.end_scan(edit self) { @has_ended = true }

// Returns how far a part with this margin may reach.
pub fn Cutter.usable_end(self, margin: Setting) -> Int {
  @scan.length - if @has_ended { @saw.end_trim } else { @saw.lookahead(margin) }
}

// Returns whether one of this line's parts is wanted from this board, and has room in the wood
// that's been seen.
pub fn Cutter.can_cut(self, index: Size) -> Bool {
  line = @lines.get(index) else return false
  not @is_for_rack
    and line.remaining > 0
    and line.start + line.part.length <= @usable_end(line.part.margin)
}

// Commits what's due, up to and including the best plan's first part. `planned` is that part's
// line, or none if no plan is needed. A chop in front of that part leaves the plan the best, so one
// plan serves for them all.
pub fn Cutter.commit_due(edit self, planned: Size?) {
  proved require @is_due() and @is_on_time()
  proved require if planned is some(index) { @can_cut(index) } else { not @needs_plan() }
  claim @has_only_added_to(old self) and @scan.front > old @scan.front

  while @is_chop_due() and not @is_part_due() {
    invariant @has_only_added_to(old self) and counts_down(old @lines, [], @lines)
    invariant @scan.front > old @scan.front or (@scan.front == old @scan.front and @is_due())
    decreases @scan.length - @scan.front

    if planned is some(index) and not @needs_chop_before(index) { break }
    @chop()
  }

  if planned is some(index) and @is_due() { @cut(@line_in_turn(index)) }
}

// Returns the line that gets a part which was planned for this one. It's the earliest alike line
// that still wants one. A plan is worth the same either way, so the search needn't know.
pub fn Cutter.line_in_turn(self, planned: Size) -> Size {
  proved require planned < @lines.size and wanted(@lines, @lines[planned].part) > 0
  claim @is_in_turn(result) and are_alike(@lines[result].part, @lines[planned].part)
  claim if @is_on_time() and @can_cut(planned) { @can_cut(result) }

  part = @lines[planned].part
  @lines.find_where(line => line.remaining > 0 and line.part.is_like(part))
    else panic("a plan has no more of a part than its alike lines want")
}

// Whether the line wants a part, and no earlier alike line does.
pub spec fn Cutter.is_in_turn(self, index: Int) -> Bool {
  line = @lines.get(index) else return false
  line.remaining > 0 and every earlier in 0..index {
    @lines[earlier].remaining == 0 or not are_alike(@lines[earlier].part, line.part)
  }
}

fn Cutter.needs_chop_before(self, index: Size) -> Bool {
  proved require index < @lines.size

  @needs_chop(@lines[index].start - @saw.blade_width)
}

// Commits one part of this line at the first place that it fits, along with any waste before it.
pub fn Cutter.cut(edit self, index: Size) {
  require @can_cut(index)
  proved require @can_cut(index) and @is_on_time() and @is_in_turn(index)
  claim @has_only_added_to(old self)
  claim old @scan.front
    < @scan.front
    <= old @lines[index].start + @lines[index].part.length + @saw.blade_width
  claim every other, line in @lines {
    line.remaining == (old @lines)[other].remaining - if other == index { 1 } else { 0 }
  }

  while @needs_chop_before(index) {
    invariant @has_only_added_to(old self) and counts_down(old @lines, [], @lines)
    invariant @scan.front >= old @scan.front and @lines[index].start == old @lines[index].start
    decreases @scan.length - @scan.front

    @chop()
  }

  @cut_without_chops(index)
}

fn Cutter.cut_without_chops(edit self, index: Size) {
  proved require @can_cut(index) and @is_on_time() and not @needs_chop_before(index)
  proved require @is_in_turn(index)
  claim @has_only_added_to(old self)
  claim old @scan.front
    < @scan.front
    <= old @lines[index].start + @lines[index].part.length + @saw.blade_width
  claim every other, line in @lines {
    line.remaining == (old @lines)[other].remaining - if other == index { 1 } else { 0 }
  }

  start = @lines[index].start
  length = @lines[index].part.length
  front = @scan.front
  if start > front {
    kerf = min(@saw.blade_width, start - front)
    cut = Cut { at: start - @saw.blade_width, kerf }
    @pieces.push(Piece { start: front, length: start - front - kerf, kind: :waste, cut })
  }

  end = start + length
  kerf = min(@saw.blade_width, @scan.length - end)
  cut: Cut? = if kerf > 0 { Cut { at: end, kerf } } else { none }
  @pieces.push(Piece { start, length, kind: :part(index), cut })
  @lines[index].remaining -= 1

  @scan.cut_off(end + kerf)
  for edit line in @lines { line.catch_up(@scan) }
}

// Commits one piece of the longest waste.
fn Cutter.chop(edit self) {
  proved require @needs_chop(
    if @has_ended { @scan.length } else { @scan.length - @saw.blade_width }
  )
  claim @has_only_added_to(old self) and counts_down(old @lines, [], @lines)
  claim @scan.front == min(old @scan.front + @saw.longest_waste + @saw.blade_width, @scan.length)
  claim every index, line in old @lines {
    line.start < @scan.front or @lines[index].start == line.start
  }

  start = @scan.front
  at = start + @saw.longest_waste
  kerf = min(@saw.blade_width, @scan.length - at)
  @pieces.push(Piece { start, length: @saw.longest_waste, kind: :waste, cut: Cut { at, kerf } })

  @scan.cut_off(at + kerf)
  for edit line in @lines { line.catch_up(@scan) }
}

// Commits whatever is left of the board as waste.
pub fn Cutter.waste_rest(edit self) {
  require @has_ended
  claim @has_only_added_to(old self)
  claim @scan.front == @scan.length
  claim if @is_for_rack { is_uncut(@pieces[old @pieces.size..]) }

  while @needs_chop(@scan.length) {
    invariant @has_only_added_to(old self)
    decreases @scan.length - @scan.front

    @chop()
  }

  front = @scan.front
  if front == @scan.length { return }

  @pieces.push(Piece { start: front, length: @scan.length - front, kind: :waste, cut: none })
  @scan.cut_off(@scan.length)
  for edit line in @lines { line.catch_up(@scan) }
}

pub fn Cutter.next_board(edit self) {
  claim not @has_ended and not @is_for_rack and not @is_due()
  claim @scan.length == 0 and @scan.history.is_empty() and @pieces.is_empty()
  claim @saw == old @saw and counts_down(old @lines, [], @lines)

  @scan = Scan.new(@lines.map(line => line.part))
  @pieces.clear()
  @has_ended = false
  @is_for_rack = false
  @has_put_back = proof_only(false)
  for edit line in @lines { line.start = @saw.end_trim }
}
