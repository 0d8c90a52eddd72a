// Commits parts, chops and waste. It's told which part to cut next, and it places that part itself,
// so the library's safety doesn't depend on the search that chooses it.

part of cutter

// Returns how far a part with this margin may reach.
pub fn Cutter.usable_end(self, margin: Setting) -> Int {
  @scan.length - if @has_ended { @saw.end_trim } else { @saw.lookahead(margin) }
}

// Returns whether one of this line's parts is wanted from this board, and has room in the wood
// that's been seen.
pub fn Cutter.can_cut(self, index: Size) -> Bool {
  line = @lines.get(index) else return false
  not @is_for_rack
    and line.remaining > 0
    and line.start + line.part.length <= @usable_end(line.part.margin)
}

// Commits what's due, up to and including the best plan's first part. `planned` is that part's
// line, or none if no plan is needed. A chop in front of that part leaves the plan the best, so one
// plan serves for them all.
pub fn Cutter.commit_due(edit self, planned: Size?) {
  proved require @is_due() and @is_on_time()
  proved require if planned is some(index) { @can_cut(index) } else { not @needs_plan() }
  claim @has_only_added_to(old self) and @scan.front > old @scan.front

  while @is_chop_due() and not @is_part_due() {
    // Only chops have been committed so far.
    invariant @has_only_added_to(old self) and counts_down(old @lines, [], @lines)

    // Either a chop has moved the front, or something is still due and will move it.
    invariant @scan.front > old @scan.front or (@scan.front == old @scan.front and @is_due())
    decreases @scan.length - @scan.front

    if planned is some(index) and not @needs_chop_before(index) { break }
    @chop()
  }

  if planned is some(index) and @is_due() { @cut(index) }
}

// Commits one part that was planned for this line, at the first place that it fits, along with any
// waste before it. It goes to whichever alike line has its turn.
pub fn Cutter.cut(edit self, planned: Size) {
  spec part = old @lines[planned].part

  proved require @can_cut_alike(planned) and @is_on_time()
  claim @has_only_added_to(old self) and @scan.front > old @scan.front
  claim every line in old @lines {
    if line.remaining > 0 and are_alike(line.part, part) {
      @scan.front <= line.start + part.length + @saw.blade_width
    }
  }

  claim every other: Part {
    wanted(@lines, other) == wanted(old @lines, other) - Int(are_alike(part, other))
  }

  index = @line_in_turn(planned)
  proof alike_start_together(self, index)
  while @needs_chop_before(index) {
    invariant @has_only_added_to(old self) and counts_down(old @lines, [], @lines)
    invariant @scan.front >= old @scan.front and @lines[index].start == old @lines[index].start
    decreases @scan.length - @scan.front

    @chop()
  }

  @cut_without_chops(index)
  proof one_less_wanted(old @lines, @lines, index)
}

// Whether a part can be cut for this line, or for one that's alike.
pub spec fn Cutter.can_cut_alike(self, planned: Int) -> Bool {
  line = @lines.get(planned) else return false
  any index, other in @lines { are_alike(other.part, line.part) and @can_cut(index) }
}

// Returns the line that gets a part which was planned for this one. It's the earliest alike line
// that still wants one. A plan is worth the same either way, so the search needn't know.
fn Cutter.line_in_turn(self, planned: Size) -> Size {
  proved require @can_cut_alike(planned)
  claim @is_in_turn(result) and are_alike(@lines[result].part, @lines[planned].part)

  part = @lines[planned].part
  @lines.find_where(line => line.remaining > 0 and line.part.is_like(part))
    else panic("a plan has no more of a part than its alike lines want")
}

// Whether the line wants a part, and no earlier alike line does.
spec fn Cutter.is_in_turn(self, index: Int) -> Bool {
  line = @lines.get(index) else return false
  line.remaining > 0 and every earlier in 0..index {
    @lines[earlier].remaining == 0 or not are_alike(@lines[earlier].part, line.part)
  }
}

fn Cutter.needs_chop_before(self, index: Size) -> Bool {
  proved require index < @lines.size

  @needs_chop(@lines[index].start - @saw.blade_width)
}

fn Cutter.cut_without_chops(edit self, index: Size) {
  proved require @can_cut(index) and @is_on_time() and not @needs_chop_before(index)
  proved require @is_in_turn(index)
  claim @has_only_added_to(old self)
  claim old @scan.front
    < @scan.front
    <= old @lines[index].start + @lines[index].part.length + @saw.blade_width
  claim every other, line in @lines {
    line.remaining == (old @lines)[other].remaining - if other == index { 1 } else { 0 }
  }

  start = @lines[index].start
  length = @lines[index].part.length
  front = @scan.front
  if start > front {
    kerf = min(@saw.blade_width, start - front)
    cut = Cut { at: start - @saw.blade_width, kerf }
    @pieces.push(Piece { start: front, length: start - front - kerf, kind: :waste, cut })
  }

  end = start + length
  kerf = min(@saw.blade_width, @scan.length - end)
  cut: Cut? = if kerf > 0 { Cut { at: end, kerf } } else { none }
  @pieces.push(Piece { start, length, kind: :part(index), cut })
  @lines[index].remaining -= 1

  move_front(edit @scan, edit @lines, end + kerf)
}

// Commits one piece of the longest waste.
fn Cutter.chop(edit self) {
  proved require @needs_chop(
    if @has_ended { @scan.length } else { @scan.length - @saw.blade_width }
  )
  claim @has_only_added_to(old self) and counts_down(old @lines, [], @lines)
  claim @scan.front == min(old @scan.front + @saw.longest_waste + @saw.blade_width, @scan.length)
  claim every index, line in old @lines {
    line.start < @scan.front or @lines[index].start == line.start
  }

  start = @scan.front
  at = start + @saw.longest_waste
  kerf = min(@saw.blade_width, @scan.length - at)
  @pieces.push(Piece { start, length: @saw.longest_waste, kind: :waste, cut: Cut { at, kerf } })

  move_front(edit @scan, edit @lines, at + kerf)
}

// Commits whatever is left of the board as waste.
pub fn Cutter.waste_rest(edit self) {
  require @has_ended
  claim @has_only_added_to(old self)
  claim @scan.front == @scan.length
  claim if @is_for_rack { is_uncut(@pieces[old @pieces.size..]) }

  while @needs_chop(@scan.length) {
    invariant @has_only_added_to(old self)
    decreases @scan.length - @scan.front

    @chop()
  }

  front = @scan.front
  if front == @scan.length { return }

  @pieces.push(Piece { start: front, length: @scan.length - front, kind: :waste, cut: none })
  move_front(edit @scan, edit @lines, @scan.length)

  // No place beyond the board's end has been skipped as too late. This keeps the proof quick.
  prove every line in @lines {
    every sooner in @saw.usable_start(@scan.front)..line.start {
      not has_room(@scan.history, line.part, sooner)
    }
  }
}

// Cuts off the wood before `front`, and finds a new start for each line whose old one was in it.
// It isn't a method, because the cutter's claims don't hold again until it has returned. It's
// inline, and takes the lines as a slice, because a chop is slower otherwise.
inline fn move_front(edit scan: Scan, edit lines: [Line], front: Position) {
  proved require scan.front <= front <= scan.length
  proved require every line in lines { scan.keeps_enough_for(line.part) }
  claim counts_down(old lines, [], lines)
  claim every index, line in lines {
    if (old lines)[index].start < front {
      front <= line.start <= scan.length + line.part.margin
        and has_room(scan.history, line.part, line.start)
        and every sooner in front..line.start { not has_room(scan.history, line.part, sooner) }
    } else {
      line.start == (old lines)[index].start
    }
  }

  scan.cut_off(front)
  for edit line in lines {
    if line.start < front { line.start = scan.earliest_start(line.part, front) }
  }
}

// Whether this is `before` with more pieces, each committed in time and taken off the order.
pub spec fn Cutter.has_only_added_to(self, before: Cutter) -> Bool {
  if @pieces.size < before.pieces.size or @lines.size != before.lines.size { return false }

  added = @pieces[before.pieces.size..]
  @pieces == before.pieces + added
    and @saw == before.saw
    and @has_ended == before.has_ended
    and @is_for_rack == before.is_for_rack
    and (@is_on_time() or not before.is_on_time())
    and @scan.length == before.scan.length
    and @scan.history == before.scan.history
    and (every piece in added { piece.is_in_time(@scan.length, @saw) })
    and counts_down(before.lines, added, @lines)
    and are_in_turn(added, @lines)
}
