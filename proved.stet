// Claims about several calls, worded as the harm that must never happen. Nothing runs this file.

import ./line { Line }
import ./piece { Piece, count_of, tiles }
import ./saw_setup { Saw }
import ./sawyer { Chooser }
import ./wood { Part, Slice, are_alike, forbids, spoils }

// Cuts an order that has the same part for two jobs, with nothing put back. The job that's listed
// later gets none until the urgent one has had all of its own.
pub fn cut_two_jobs(
  saw: Saw,
  order: [Part],
  boards: [List<Slice>],
  search_limit: Size,
  urgent: Size,
  later: Size,
) -> List<Piece> {
  proved require urgent < later < order.size and are_alike(order[urgent], order[later])
  claim if succeeds {
    count_of(later, result) == 0 or count_of(urgent, result) == order[urgent].quantity
  }

  var chooser = Chooser.new(saw, order, search_limit), pieces = List<Piece>()
  for board in boards {
    for slice in board {
      invariant chooser.cutter.lines.size == order.size
        and every index, line in chooser.cutter.lines {
          line.part == order[index]
            and count_of(index, pieces) + line.remaining == order[index].quantity
        }

      invariant count_of(later, pieces) == 0 or chooser.cutter.lines[urgent].remaining == 0

      pieces.append(chooser.push(slice) catch _ { continue })
    }

    pieces.append(chooser.finish())
  }

  pieces
}

pub type Call = push(Slice) | finish | put_back(Int)

// What one line of the order has come to.
pub data Tally { pieces: List<Piece>, put_back: List<Int>, remaining: Int? }

// Makes any calls in any order. However bad the slices are, the workshop never keeps more of a part
// than it ordered, can't put back more than it's been given, and is told truly how many are still
// to come.
pub fn make_calls(
  saw: Saw,
  order: [Part],
  calls: [Call],
  search_limit: Size,
  index: Size,
) -> Tally {
  spec kept = count_of(index, result.pieces) - result.put_back.count(line => line == index)

  require index < order.size
  claim if succeeds { 0 <= kept <= order[index].quantity }
  claim if succeeds {
    result.remaining is some(left) and kept + left == order[index].quantity
  }

  var chooser = Chooser.new(saw, order, search_limit)
  var pieces = List<Piece>(), put_back = List<Int>()
  for call in calls {
    invariant chooser.cutter.lines.get(index) is some(line)
      and line.part == order[index]
      and count_of(index, pieces) - put_back.count(each => each == index) + line.remaining
        == order[index].quantity

    match call {
      :push(slice) => pieces.append(chooser.push(slice) catch _ { continue })
      :finish => pieces.append(chooser.finish())
      :put_back(line) => {
        chooser.put_back(line) catch _ { continue }
        put_back.push(line)
      }
    }
  }

  Tally { pieces, put_back, remaining: chooser.remaining(index) }
}

// The workshop isn't told to stop while a part is missing, or to go on when none is.
pub proof fn is_filled_just_when_nothing_remains(chooser: Chooser) {
  claim chooser.is_filled() == every index: Int { (chooser.remaining(index) else 0) == 0 }
}

// A part to put back on `line`, straight after the board's slice at index `after`.
pub data PutBack { after: Int, line: Int }

// Cuts any one of an order's boards, while any parts are put back. No wood is lost or made up, and
// the blade never touches a part, whether that was committed before the cut or after it.
pub fn cut_board(edit chooser: Chooser, board: [Slice], put_backs: [PutBack]) -> List<Piece> {
  spec saw = old chooser.cutter.saw
  spec lines = old chooser.cutter.lines

  proved require chooser.is_between_boards()
  claim if succeeds {
    result.sum(piece => piece.length + piece.kerf()) == board.sum(slice => slice.length)
  }

  claim if succeeds {
    every piece in result {
      every other in result { not cuts_into(piece, other, saw) }
    }
  }

  // No part has any of a slice that would spoil it.
  claim if succeeds {
    every piece in result {
      every at in 0..board.size { not is_spoiled_by(piece, lines, board, at) }
    }
  }

  // Nor is a forbidden defect within its margin, whether that was cut off earlier or scanned later.
  claim if succeeds {
    every piece in result {
      every at in 0..board.size { not is_too_near(piece, lines, board, at) }
    }
  }

  // No part has any of the trim at either end, though most are committed before the end is seen.
  claim if succeeds {
    every piece in result {
      piece.spares_ends(saw.end_trim, board.sum(slice => slice.length))
    }
  }

  // Waste that has to be lifted off by hand never comes before a part. Nor does it come while one
  // is still wanted, unless a part was put back during this board.
  claim if succeeds {
    every at, piece in result {
      if piece.is_long_waste(saw) {
        at == result.size - 1
          and (chooser.is_filled() or put_backs.any(each => 0 <= each.after < board.size))
      }
    }
  }

  var pieces = List<Piece>()
  for at, slice in board {
    invariant chooser.cutter.scan.history.size == at
      and every i, seen in chooser.cutter.scan.history {
        seen.slice == board[i]
          and seen.start == board[..i].sum(each => each.length)
          and seen.end == seen.start + board[i].length
      }

    invariant if chooser.cutter.is_for_rack { put_backs.any(each => 0 <= each.after < board.size) }
    invariant pieces == chooser.cutter.pieces and chooser.cutter.saw == saw
    invariant chooser.cutter.scan.length == board[..at].sum(each => each.length)

    pieces.append(chooser.push(slice))
    for put_back in put_backs {
      if put_back.after == at {
        chooser.put_back(put_back.line) catch _ {}
      }
    }
  }

  pieces.append(chooser.finish())
  proof blade_spares_parts(pieces, board.sum(slice => slice.length), saw)
  pieces
}

proof fn blade_spares_parts(pieces: [Piece], end: Int, saw: Saw) {
  require tiles(pieces, end)
  require every piece in pieces { piece.fits_blade(saw.blade_width, piece.next_start() == end) }
  claim every piece in pieces {
    every other in pieces { not cuts_into(piece, other, saw) }
  }

  prove every i in 0..pieces.size {
    every j in 0..i { pieces[j].next_start() <= pieces[i].start }
  }
}

// Whether the piece is a part, and has some of a slice that's too narrow or too poor for it.
spec fn is_spoiled_by(piece: Piece, lines: [Line], board: [Slice], at: Int) -> Bool {
  :part(index) = piece.kind else return false
  start = board[..at].sum(each => each.length)
  start < piece.start + piece.length
    and piece.start < start + board[at].length
    and spoils(board[at], lines[index].part)
}

spec fn is_too_near(piece: Piece, lines: [Line], board: [Slice], at: Int) -> Bool {
  :part(index) = piece.kind else return false
  part = lines[index].part
  start = board[..at].sum(each => each.length)
  gap = max(start - (piece.start + piece.length), piece.start - (start + board[at].length))
  gap < part.margin and forbids(part.grade, board[at].defects)
}

// Whether the blade overlaps `other`, which is a part, as it makes the cut after `piece`.
spec fn cuts_into(piece: Piece, other: Piece, saw: Saw) -> Bool {
  cut = piece.cut else return false
  other.kind is :part(_)
    and cut.at < other.start + other.length
    and other.start < cut.at + saw.blade_width
}
