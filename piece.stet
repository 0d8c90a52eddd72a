// The pieces that a board is cut into, and the terms that claims about them use.

import ./line { Line }
import ./saw_setup { Saw }
import ./scan { Seen, has_room }
import ./wood { are_alike }

// `part` has the part's index in the order.
pub type Kind = part(Size) | waste

pub data Cut {
  // The blade covers the board from `at` up to `at + blade_width`. It's negative if the blade
  // overhangs the leading end.
  at: Int,
  // The length of wood that becomes sawdust. That's the blade's width, unless the blade overhangs
  // an end of the board or the cut before.
  kerf: Int,
}

// A length of the board, and the cut just after it. Waste has a length of 0 if it all becomes
// sawdust. There's no cut after a piece that reaches the end of the board.
pub data Piece { start: Int, length: Int, kind: Kind, cut: Cut? }

pub spec fn Piece.kerf(self) -> Int { @cut?.kerf else 0 }
pub spec fn Piece.next_start(self) -> Int { @start + @length + @kerf() }

// Whether the piece is waste, or else has its part's length and no slice that would spoil it or its
// margins.
pub spec fn Piece.is_good(self, lines: [Line], history: [Seen]) -> Bool {
  :part(index) = @kind else return true
  index < lines.size
    and @length == lines[index].part.length
    and has_room(history, lines[index].part, @start)
}

// Whether the piece is waste, or else its margin reaches no farther than `end`.
pub spec fn Piece.margin_ends_by(self, lines: [Line], end: Int) -> Bool {
  :part(index) = @kind else return true
  index < lines.size and @start + @length + lines[index].part.margin <= end
}

// Whether the piece is waste, or else uses none of the trim at either end of `scanned` of wood.
pub spec fn Piece.spares_ends(self, end_trim: Int, scanned: Int) -> Bool {
  @kind is :waste or (@start >= end_trim and @start + @length <= scanned - end_trim)
}

pub spec fn Piece.is_long_waste(self, saw: Saw) -> Bool {
  @kind is :waste and saw.longest_waste != 0 and @length > saw.longest_waste
}

// Whether there's at most one piece, which is waste with no cut.
pub spec fn is_uncut(pieces: [Piece]) -> Bool {
  pieces.size == 0 or (pieces.size == 1 and pieces[0].kind is :waste and pieces[0].cut is none)
}

// Whether the pieces and their kerfs cover the board up to `end`, with no gap or overlap.
pub spec fn tiles(pieces: [Piece], end: Int) -> Bool {
  end == (pieces.last()?.next_start() else 0) and every i, piece in pieces {
    piece.length >= 0
      and piece.start < piece.next_start() <= end
      and piece.start == if i == 0 { 0 } else { pieces[i - 1].next_start() }
  }
}

// Whether the piece's kerf is just the wood that the blade removes.
pub spec fn Piece.fits_blade(self, blade_width: Int, is_last: Bool) -> Bool {
  cut = @cut else return is_last
  0 < cut.kerf <= blade_width
    and if @kind is :waste and @length == 0 {
      cut.at + blade_width == @next_start()
    } else {
      cut.at == @start + @length and (cut.kerf == blade_width or is_last)
    }
}

// Whether the piece's cut has yet to pass the saw, once `scanned` of the board has been seen.
pub spec fn Piece.is_in_time(self, scanned: Int, saw: Saw) -> Bool {
  cut = @cut else return true
  cut.at >= scanned - saw.distance
}

// Whether `after` is the same order as `before`, less the parts among `pieces`.
pub spec fn counts_down(before: [Line], pieces: [Piece], after: [Line]) -> Bool {
  after.size == before.size and every index, line in after {
    line.part == before[index].part
      and line.remaining == before[index].remaining - count_of(index, pieces)
  }
}

pub spec fn count_of(index: Int, pieces: [Piece]) -> Int {
  pieces.count(piece => piece.kind is :part(each) and each == index)
}

// Whether no part among `pieces` was committed while an earlier alike line still wanted one.
// `after` is the order once they all have been.
pub spec fn are_in_turn(pieces: [Piece], after: [Line]) -> Bool {
  opaque

  every at, piece in pieces {
    every earlier, line in after {
      if piece.waits_for(earlier, after) {
        line.remaining == 0
          and every later in at..pieces.size { not pieces[later].is_part_of(earlier) }
      }
    }
  }
}

// Whether the piece is a part for the line at `index`.
spec fn Piece.is_part_of(self, index: Int) -> Bool { @kind is :part(each) and each == index }

// Whether the piece is a part for a line that's alike to the one at `earlier`, and listed after it.
spec fn Piece.waits_for(self, earlier: Int, lines: [Line]) -> Bool {
  :part(index) = @kind else return false
  0 <= earlier < index < lines.size and are_alike(lines[earlier].part, lines[index].part)
}
