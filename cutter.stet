// Keeps track of the order and the board that's running, and claims the rules that always hold of
// them. due.stet says when something has to be committed, and cutting.stet commits it.

part due, cutting, proofs/cutter

import ./line { Line, wanted }
import ./piece { Cut, Piece, are_in_turn, counts_down, is_uncut, tiles }
import ./saw_setup { Saw }
import ./scan { Position, Scan, Stretch, has_room, max_position }
import ./wood { Part, Setting, Slice, are_alike, grade_of }

pub type Cutter {
  pub readonly saw: Saw,
  pub readonly lines: List<Line>,
  pub readonly scan: Scan,
  // What's been committed of this board.
  pub readonly pieces: List<Piece> = [],
  // Whether the scanner has seen the end of this board.
  pub readonly has_ended: Bool = false,
  // Whether a part was put back during this board while the order was filled. The rest of the board
  // then comes off in one piece, and whatever remains of the order waits for the next.
  pub readonly is_for_rack: Bool = false,
  // Whether any part has been put back since the last board ended. Only the claims keep this.
  pub readonly has_put_back: ProofOnly<Bool> = proof_only(false),
}
  // **Quantity.**
  claim every line in @lines { line.remaining <= line.part.quantity }
  claim every line in @lines { line.part.length <= @saw.longest_with(line.part.margin) }
  claim every line in @lines {
    @saw.usable_start(@scan.front)
        <= line.start
        <= max(@scan.length + line.part.margin, @saw.end_trim)
      and has_room(@scan.history, line.part, line.start)
  }
  // No sooner place has room, so no good wood is passed over, unless it was already too late for a
  // part that was put back.
  claim every line in @lines {
    @scan.keeps_enough_for(line.part)
      and every sooner in @saw.usable_start(@scan.front)..line.start {
        not has_room(@scan.history, line.part, sooner)
          or (@has_put_back and @is_too_late(line.part, sooner))
      }
  }
  // **No defects.**
  claim every piece in @pieces { piece.is_good(@lines, @scan.history) }
  // No slice that's still to come can be in a committed part's margin.
  claim @has_ended or every piece in @pieces { piece.margin_ends_by(@lines, @scan.length) }
  // **Square ends.**
  claim every piece in @pieces { piece.spares_ends(@saw.end_trim, @scan.length) }
  // **It adds up.**
  claim @pieces.sum(piece => piece.length + piece.kerf()) == @scan.front
  claim tiles(@pieces, @scan.front)
  claim every piece in @pieces {
    piece.fits_blade(@saw.blade_width, @has_ended and piece.next_start() == @scan.length)
  }
  // **Short waste.** Only a board's last piece can be too long, and only once the order has been
  // filled.
  claim every piece in @pieces {
    if piece.is_long_waste(@saw) {
      @has_ended
        and piece.next_start() == @scan.length
        and (@is_for_rack or every line in @lines { line.remaining == 0 })
    }
  }
  // **In time.** Only a part that was put back can have missed its first cut.
  claim @has_put_back or (@is_on_time() and not @is_for_rack)
  // No chop has been missed.
  claim @saw.longest_waste == 0
    or @is_for_rack
    or @scan.front + @saw.longest_waste >= @scan.length - @saw.distance
    or every line in @lines { line.remaining == 0 }

pub fn Cutter.new(saw: Saw, parts: [Part]) -> Cutter {
  proved require every part in parts { part.length <= saw.longest_with(part.margin) }

  lines = parts.map(part => Line { part, remaining: part.quantity, start: saw.end_trim })
  Cutter { saw, lines, scan: Scan.new(parts) }
}

pub fn Cutter.add(edit self, slice: Slice) {
  require 0 < slice.length <= max_position - @scan.length, slice.width >= 0, not @has_ended
  proved require slice.length <= @saw.longest_slice and @is_ready()

  start = @scan.length
  @scan.add(slice)

  added = Stretch { start, end: @scan.length, grade: grade_of(slice.defects), width: slice.width }
  for edit line in @lines {
    if line.part.accepts(added.grade, added.width) { continue }
    line.start = added.clear_start(line.part, line.start)
  }
}

// Has one more of this line's parts wanted. Its first cut may have passed the saw while it wasn't,
// so call `skip_missed` before committing anything.
pub fn Cutter.put_back(edit self, index: Size) {
  proved require index < @lines.size and @lines[index].remaining < @lines[index].part.quantity
  proved require not @has_ended

  if @scan.length > 0 and @is_filled() { @is_for_rack = true }
  @lines[index].remaining += 1
  @has_put_back = proof_only(true)
}

pub fn Cutter.is_filled(self) -> Bool { @lines.all(line => line.remaining == 0) }

pub fn Cutter.end_scan(edit self) { @has_ended = true }

pub fn Cutter.next_board(edit self) {
  claim not @has_ended and not @is_for_rack and not @is_due()
  claim @scan.length == 0 and @scan.history.is_empty() and @pieces.is_empty()
  claim @saw == old @saw and counts_down(old @lines, [], @lines)

  @scan = Scan.new(@lines.map(line => line.part))
  @pieces.clear()
  @has_ended = false
  @is_for_rack = false
  @has_put_back = proof_only(false)
  for edit line in @lines { line.start = @saw.end_trim }
}
