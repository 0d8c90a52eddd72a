// Chooses where to cut a board while it's still being scanned. The caller keeps the scanner and the
// saw. It pushes each slice as it's scanned, and makes the cuts that it gets back.

import ./cutter { Cutter, Piece, Saw }
import ./demand { Demand }
import ./scan { max_position }
import ./search
import ./wood { Part, Quantity, Slice }

// The part at `index` in the order is longer than `longest`, the saw's longest part.
pub data PartTooLong { index: Size, longest: Int }

pub type BadSlice = no_length | too_long | negative_width | board_too_long

// Cuts one order from one board after another.
pub type Chooser { cutter: Cutter }

export fn Chooser.new(saw: Saw, order: [Part]) -> Chooser fails PartTooLong {
  // Shorter parts would be given such a part's wood before it had all been seen.
  longest = saw.longest_part()
  if order.find_where(part => part.length > longest) is some(index) {
    fail PartTooLong { index, longest }
  }

  Chooser { cutter: Cutter.new(saw, order) }
}

// Takes the board's next slice, and returns the pieces that are now committed, in order along the
// board. Usually there are none. A slice that's refused changes nothing.
export fn Chooser.push(edit self, slice: Slice) -> List<Piece> fails BadSlice {
  if slice.length <= 0 { fail :no_length }
  if slice.length > @cutter.saw.longest_slice { fail :too_long }
  if slice.width < 0 { fail :negative_width }
  if slice.length > max_position - @cutter.scan.length { fail :board_too_long }

  first_new = @cutter.pieces.size
  @cutter.add(slice)

  // Only a plan's first part is committed, since more of the board may show a better use for the
  // rest.
  while @cutter.is_due() {
    line = plan(@cutter).lines.first() else panic("a part that's due has been seen whole")
    @cutter.cut(line)
  }

  copy @cutter.pieces[first_new..]
}

// Ends the board, and returns the rest of its pieces. Call it straight after the last slice, since
// its first cut may be close to the saw. The next slice begins a new board.
export fn Chooser.finish(edit self) -> List<Piece> {
  first_new = @cutter.pieces.size
  @cutter.end_scan()
  lines = plan(@cutter).lines
  for line in lines { @cutter.cut(line) }
  @cutter.waste_rest()

  rest = copy @cutter.pieces[first_new..]
  @cutter.next_board()
  rest
}

// Returns how many of the part at `index` in the order have yet to be committed, or none if there's
// no such part.
export fn Chooser.remaining(self, index: Int) -> Quantity? { @cutter.lines.get(index)?.remaining }

// Returns whether every part that was ordered has been committed.
export fn Chooser.is_filled(self) -> Bool { @cutter.lines.all(line => line.remaining == 0) }

// Plans the wood that's been seen and isn't committed yet.
fn plan(cutter: Cutter) -> search.Plan {
  blade_width = cutter.saw.blade_width
  end = cutter.usable_end()
  var demands = List<Demand>()
  for index, line in cutter.lines {
    if not cutter.can_cut(index) { continue }

    demands.push(Demand {
      line: index,
      span: line.part.length + blade_width,
      value: line.part.value,
      quantity: line.remaining,
      starts: cutter.scan.starts(line.part, end),
    })
  }

  search.best_plan(demands, cutter.scan.front, end + blade_width)
}
