import ./wood { Defects }

const saw = Saw { blade_width: 3, distance: 100, longest_slice: 10 }
const rail = Part { length: 20, width: 100, grade: :clear, value: 9, quantity: 2 }

fn flawless(length: Int) -> Slice { Slice { length, width: 100 } }

fn split(length: Int) -> Slice {
  Slice { length, width: 100, defects: Defects { split: true } }
}

// Cuts as many rails as it can from a whole board.
fn pieces_of(board: [Slice]) -> List<Piece> {
  var cutter = Cutter.new(saw, [rail])
  for slice in board { cutter.add(slice) }
  cutter.end_scan()
  while cutter.can_cut(0) { cutter.cut(0) }
  cutter.waste_rest()
  cutter.pieces
}

test "a defect is cut out as waste, and cutting stops at the quantity" {
  expect pieces_of([flawless(25), split(5), flawless(70)]) == [
    Piece { start: 0, length: 20, kind: :part(0), cut: Cut { at: 20, kerf: 3 } },
    Piece { start: 23, length: 4, kind: :waste, cut: Cut { at: 27, kerf: 3 } },
    Piece { start: 30, length: 20, kind: :part(0), cut: Cut { at: 50, kerf: 3 } },
    Piece { start: 53, length: 47, kind: :waste, cut: none },
  ]
}

test "a board that's just one part long needs no cut" {
  expect pieces_of([flawless(20)]) == [Piece { start: 0, length: 20, kind: :part(0), cut: none }]
}

test "a blade that overhangs an end or another cut removes less than its width" {
  expect pieces_of([split(1), flawless(23), split(2), flawless(22)]) == [
    Piece { start: 0, length: 0, kind: :waste, cut: Cut { at: -2, kerf: 1 } },
    Piece { start: 1, length: 20, kind: :part(0), cut: Cut { at: 21, kerf: 3 } },
    Piece { start: 24, length: 0, kind: :waste, cut: Cut { at: 23, kerf: 2 } },
    Piece { start: 26, length: 20, kind: :part(0), cut: Cut { at: 46, kerf: 2 } },
  ]
}

test "until the board ends, a part needs room for the cut after it" {
  var cutter = Cutter.new(saw, [rail])
  cutter.add(flawless(22))
  expect not cutter.can_cut(0)
  cutter.add(split(1))
  expect cutter.can_cut(0) and not cutter.can_cut(1)
}

test "the next board starts at 0, with what's left of the order" {
  var cutter = Cutter.new(saw, [rail])
  cutter.add(flawless(30))
  cutter.cut(0)
  cutter.next_board()
  expect cutter.lines == [Line { part: rail, remaining: 1, start: 0 }]
  expect cutter.pieces.is_empty() and cutter.scan.length == 0
}
