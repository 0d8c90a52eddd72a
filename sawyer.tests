import ./piece { Cut }
import ./wood { Defects, Grade, max_length }

// ---- Saws, orders and wood ----

// These are in millimeters.
const saw = Saw { blade_width: 4, distance: 3000, longest_slice: 10 }
const rail = Part { length: 2400, width: 140, grade: :clear, value: 100, quantity: 9 }
const support = Part { length: 400, width: 90, grade: :sound, value: 8, quantity: 99 }
const one_rail = Part { ..rail, quantity: 1 }
const two_supports = Part { ..support, quantity: 2 }
const nine_supports = Part { ..support, quantity: 9 }

const small_knot = Defects { small_knot: true }
const large_knot = Defects { large_knot: true }
const rot = Defects { rot: true }

// This is in micrometers, for `chooser_with_hard_order`.
const long_slice = Slice { length: 999_999, width: 150 }

// Returns a line of parts that are 90 wide.
fn line_of(quantity: Int, grade: Grade, length: Int, value: Int) -> Part {
  Part { length, width: 90, grade, value, quantity }
}

// Returns lines of short parts that are priced by length, which can fill wood in very many ways.
fn fillers(count: Size) -> List<Part> {
  List.filled_by(count, size => line_of(4, :sound, 200 + 15 * size, 200 + 15 * size))
}

// Returns an order of two different rails, a short part that could take the place of either, and
// fillers.
fn two_rail_order(short_value: Int) -> List<Part> {
  rails = [line_of(1, :clear, 2400, 10_000), line_of(1, :clear, 2300, 9000)]
  rails + [line_of(1, :sound, 300, short_value)] + fillers(8)
}

// Returns an order of four rails on one line, a short part that could take the place of any, and
// fillers.
fn four_rail_order() -> List<Part> {
  [line_of(4, :clear, 600, 100_000), line_of(1, :sound, 200, 45_000)] + fillers(6)
}

// ---- Running a chooser ----

// Pushes `length` of the same wood, and returns what's committed meanwhile.
fn Chooser.feed(
  edit self,
  length: Int,
  defects: Defects = Defects {},
  width: Int = 150,
) -> List<Piece> {
  var pieces = List<Piece>()
  for at in 0..length by 10 {
    pieces.append(@push(Slice { length: min(10, length - at), width, defects }))
  }

  pieces
}

// Pushes the same wood until the scan reaches `end`. Only the last push may commit anything.
fn Chooser.feed_to(edit self, end: Int, defects: Defects = Defects {}) -> List<Piece> {
  expect @feed(end - 10 - @cutter.scan.length, defects).is_empty()
  @feed(10, defects)
}

// Cuts a board whose stretches are flawless and knotty by turns, and returns the lines of its
// parts.
fn Chooser.cut_striped(edit self, stretches: [Int]) -> List<Int> {
  var pieces = List<Piece>()
  for at, length in stretches {
    pieces.append(@feed(length, if at % 2 == 0 { Defects {} } else { small_knot }))
  }

  parts_in(pieces + @finish()).map(part => part.0)
}

// Returns a chooser for what remains of a one-line order of rails, and `more` besides.
fn Chooser.changed(self, more: Int) -> Chooser {
  remaining = @remaining(0) else panic("the order has a line")
  Chooser.new(saw, [Part { ..rail, quantity: remaining + more }])
}

// This is in micrometers. Parts that are priced by length make many plans nearly equal, and no
// search of them could be finished.
fn chooser_with_hard_order() -> Chooser {
  order = List.filled_by(60, line => {
    length = 400_000 + 2018 * line + 2 * line * line
    Part { ..support, length, value: length + 4000, quantity: 1 }
  })

  Chooser.new(Saw { blade_width: 4000, distance: 7_000_000, longest_slice: 1_000_000 }, order)
}

// Returns a chooser that has cut its one support, and has since waited through `length` of wood
// that would suit a support but no rail.
fn chooser_waiting_for_rails(with_saw: Saw, length: Int) -> Chooser {
  var chooser = Chooser.new(with_saw, [rail, Part { ..support, quantity: 1 }])
  expect parts_in(chooser.feed(500) + chooser.finish()) == [(1, with_saw.end_trim)]
  expect parts_in(chooser.feed(length, small_knot)).is_empty()
  chooser
}

// ---- Reading and writing pieces ----

// Returns the order line and the start of each part.
fn parts_in(pieces: [Piece]) -> List<(Int, Int)> {
  var parts = List<(Int, Int)>()
  for piece in pieces {
    if piece.kind is :part(index) { parts.push((index, piece.start)) }
  }

  parts
}

// Returns a part, with a whole cut after it.
fn cut_part(line: Size, start: Int, cut_at: Int) -> Piece {
  Piece { start, length: cut_at - start, kind: :part(line), cut: Cut { at: cut_at, kerf: 4 } }
}

fn cut_waste(length: Int, cut_at: Int, kerf: Int = 4) -> Piece {
  Piece { start: cut_at - length, length, kind: :waste, cut: Cut { at: cut_at, kerf } }
}

// Returns waste that reaches the end of its board.
fn end_waste(start: Int, length: Int) -> Piece { Piece { start, length, kind: :waste, cut: none } }

// Returns a support from 0, 404 and 808 for each of these lines, and the rest of a board of 1300.
fn supports_for(first: Size, second: Size, third: Size) -> List<Piece> {
  [
    cut_part(first, 0, 400),
    cut_part(second, 404, 804),
    cut_part(third, 808, 1208),
    end_waste(1212, 88),
  ]
}

// ---- Choosing parts ----

test "a small knot is hidden in a support, and the rail comes after it" {
  var chooser = Chooser.new(saw, [rail, support])
  pieces = chooser.feed(200) + chooser.feed(20, small_knot) + chooser.feed(2600) + chooser.finish()
  expect pieces == [cut_part(1, 0, 400), cut_part(0, 404, 2804), end_waste(2808, 12)]
  expect chooser.remaining(0) == 8 and chooser.remaining(1) == 98 and chooser.remaining(2) is none
}

test "stain suits a support, a large knot only a rustic part, and a split neither" {
  var chooser = Chooser.new(saw, [line_of(1, :sound, 400, 8), line_of(2, :rustic, 400, 5)])
  pieces = chooser.feed(400, large_knot)
    + chooser.feed(10, Defects { split: true })
    + chooser.feed(400, Defects { stain: true })
    + chooser.finish()
  expect pieces == [
    cut_part(1, 0, 400),
    cut_waste(2, 406),
    Piece { start: 410, length: 400, kind: :part(0), cut: none },
  ]
  expect chooser.remaining(0) == 0 and chooser.remaining(1) == 1
}

test "a support is given up when it would cost a rail" {
  var chooser = Chooser.new(saw, [rail, support])
  pieces = chooser.feed(280)
    + chooser.feed(20, small_knot)
    + chooser.feed(2400)
    + chooser.feed(900, large_knot)
  expect parts_in(pieces) == [(0, 300)]
}

test "wood that's too narrow for a rail goes to supports" {
  var chooser = Chooser.new(saw, [rail, support])
  pieces = chooser.feed(1200) + chooser.feed(10, width: 139) + chooser.feed(1210) + chooser.finish()
  expect parts_in(pieces) == [(1, 0), (1, 404), (1, 808), (1, 1212), (1, 1616), (1, 2020)]
}

test "rails aren't put off behind supports on a long flawless board" {
  var chooser = Chooser.new(saw, [support, rail])
  expect parts_in(chooser.feed(7208) + chooser.finish()) == [(1, 0), (1, 2404), (1, 4808)]
}

test "in a tie, a part's length includes its cut, so a rail beats supports at the same price" {
  // Without the cuts, the support would be worth a little more for its length.
  order = [Part { ..support, value: 401, quantity: 1 }, Part { ..rail, value: 2400 }]
  var chooser = Chooser.new(saw, order)
  expect parts_in(chooser.feed(2804) + chooser.finish()) == [(1, 0), (0, 2404)]
}

// ---- When parts are committed ----

test "nothing is committed until one more slice could take a cut past the saw" {
  var chooser = Chooser.new(saw, [rail, support])
  expect chooser.feed(3390).is_empty()
  expect parts_in(chooser.feed(1)) == [(0, 0)]
}

test "a rail is found after more bad wood than fits between the scanner and the saw" {
  var chooser = Chooser.new(saw, [rail])
  expect chooser.feed(9000, large_knot).is_empty()
  expect chooser.feed(3000) == [cut_waste(8996, 8996), cut_part(0, 9000, 11_400)]
}

// README.md warns of this.
test "a cheap short line can cost a rail, since a part is committed whole once any is due" {
  order = [line_of(1, :clear, 2400, 100), line_of(1, :sound, 900, 25), line_of(1, :sound, 100, 1)]

  var without = Chooser.new(saw, order[..2])
  expect (without.feed(800, small_knot) + without.feed(2400) + without.feed(400, rot)).is_empty()
  expect without.finish() == [cut_waste(796, 796), cut_part(0, 800, 3200), end_waste(3204, 396)]

  var chooser = Chooser.new(saw, order)
  expect chooser.feed(800, small_knot).is_empty()
  expect chooser.feed_to(3100) == [cut_part(1, 0, 900)]
  expect (chooser.feed(100) + chooser.feed(400, rot)).is_empty()
  expect chooser.finish() == [cut_part(2, 904, 1004), end_waste(1008, 2592)]
}

// ---- Counting down an order, and changing it ----

test "the order counts down across boards, and then boards are left whole" {
  var chooser = Chooser.new(saw, [Part { ..rail, quantity: 3 }])
  expect parts_in(chooser.feed(5000) + chooser.finish()) == [(0, 0), (0, 2404)]
  expect not chooser.is_filled()
  expect parts_in(chooser.feed(5000) + chooser.finish()) == [(0, 0)]
  expect chooser.is_filled()
  expect chooser.feed(5000) + chooser.finish() == [end_waste(0, 5000)]
}

test "a board with no slices has no pieces, and an empty order is filled" {
  var chooser = Chooser.new(saw, [])
  expect chooser.finish().is_empty() and chooser.is_filled()
}

test "a part that an earlier chooser cut is replaced by ordering one more" {
  var first = Chooser.new(saw, [Part { ..rail, quantity: 2 }])
  expect parts_in(first.feed(2500) + first.finish()) == [(0, 0)]

  var second = first.changed(0)
  expect second.put_back(0) fails :nothing_to_put_back
  expect second.remaining(0) == 1

  var third = second.changed(1)
  expect parts_in(third.feed(5000) + third.finish()) == [(0, 0), (0, 2404)] and third.is_filled()
}

// ---- Alike lines ----

test "of two lines that are alike, the earlier is filled first" {
  var chooser = Chooser.new(saw, [rail, rail])
  expect parts_in(chooser.feed(2400) + chooser.finish()) == [(0, 0)]
}

test "alike lines are cut in turn at a board's end, and after a part is put back" {
  var chooser = Chooser.new(saw, List.filled(3, two_supports), each(default_search_limit, 0))
  expect chooser.feed(1300) + chooser.finish() == supports_for(0, 0, 1)
  chooser.put_back(0)
  expect chooser.feed(1300) + chooser.finish() == supports_for(0, 1, 2)
  expect [0, 1, 2].map(index => chooser.remaining(index)) == [0, 0, 1]
}

test "a part that's put back takes its line's turn among alike lines, in the middle of a board" {
  var chooser = Chooser.new(saw, [line_of(1, :sound, 400, 8), line_of(2, :sound, 400, 8)])
  expect chooser.feed_to(3400) == [cut_part(0, 0, 400)]
  chooser.put_back(0)
  expect chooser.feed_to(3800) == [cut_part(0, 404, 804)]
  expect chooser.feed_to(4200) == [cut_part(1, 808, 1208)]
  expect chooser.feed_to(4300).is_empty()
  expect chooser.finish() == [cut_part(1, 1212, 1612), end_waste(1616, 2684)]
}

test "lines that differ in value aren't alike" {
  var chooser = Chooser.new(saw, [two_supports, Part { ..two_supports, value: 9 }])
  expect chooser.feed(900) + chooser.finish()
    == [cut_part(1, 0, 400), cut_part(1, 404, 804), end_waste(808, 92)]
}

test "lines that differ in margin aren't alike" {
  one_support = line_of(1, :sound, 400, 8)
  var chooser = Chooser.new(saw, [Part { ..one_support, margin: 30 }, one_support])
  expect chooser.feed(400) + chooser.feed(100, rot) + chooser.finish()
    == [cut_part(1, 0, 400), end_waste(404, 96)]
  expect chooser.remaining(0) == 1
}

// ---- Refused orders ----

test "a part that can't be seen whole in time is refused" {
  expect Chooser.new(saw, [support, Part { ..rail, length: 2983 }]) fails PartTooLong {
    index: 1,
    longest: 2982,
  }

  var chooser = Chooser.new(saw, [Part { ..rail, length: 2982 }])
  expect parts_in(chooser.feed(3, small_knot) + chooser.feed(2990)) == [(0, 3)]
}

test "a part that's too long is refused even at a quantity of 0" {
  order = [line_of(1, :sound, 400, 8), line_of(0, :clear, 2983, 100)]
  expect Chooser.new(saw, order) fails PartTooLong { index: 1, longest: 2982 }
}

test "a refusal names the first line that's too long, and that line's own longest" {
  order = [
    Part { ..rail, length: 2961 },
    Part { ..rail, length: 2957, margin: 30 },
    Part { ..rail, length: 2999 },
  ]
  expect Chooser.new(Saw { ..saw, end_trim: 25 }, order[..each(2, 3)]) fails PartTooLong {
    index: 1,
    longest: 2956,
  }
}

// ---- Refused slices ----

test "a slice that's refused adds nothing to the board" {
  var chooser = Chooser.new(saw, [rail])
  expect chooser.push(Slice { length: 0, width: 150 }) fails :no_length
  expect chooser.push(Slice { length: Int.min_value(), width: 150 }) fails :no_length
  expect chooser.push(Slice { length: 11, width: 150 }) fails :too_long
  expect chooser.push(Slice { length: 10, width: -1 }) fails :negative_width
  expect chooser.finish().is_empty()
}

test "a refused slice's rot is kept out of a rail only if that wood is sent again" {
  var chooser = Chooser.new(saw, [line_of(1, :clear, 2400, 100)])
  expect chooser.feed(1200).is_empty()
  expect chooser.push(Slice { length: 10, width: -1, defects: rot }) fails :negative_width

  var careless = copy chooser
  expect careless.feed(1300) + careless.finish() == [cut_part(0, 0, 2400), end_waste(2404, 96)]

  expect chooser.push(Slice { length: 10, width: 0, defects: rot }).is_empty()
  expect chooser.feed(1300) + chooser.finish() == [end_waste(0, 2510)]
}

// ---- End trims ----

test "a rail needs room for the trim at both ends, on every board" {
  var chooser = Chooser.new(Saw { ..saw, end_trim: 25 }, [rail])
  for _ in 0..2 {
    expect chooser.feed(2450).is_empty()
    expect chooser.finish() == [cut_waste(21, 21), cut_part(0, 25, 2425), end_waste(2429, 21)]
    expect chooser.feed(2449) + chooser.finish() == [end_waste(0, 2449)]
  }
}

test "a board that's shorter than its trim is waste" {
  var chooser = Chooser.new(Saw { ..saw, end_trim: 25 }, [rail])
  expect chooser.feed(7) + chooser.finish() == [end_waste(0, 7)]
  expect chooser.finish().is_empty()
}

test "an end trim shortens the longest part, which is still cut in time" {
  trimming = Saw { ..saw, end_trim: 25 }
  expect trimming.longest_part() == 2961 and Saw { ..saw, end_trim: 3 }.longest_part() == 2982
  expect Chooser.new(trimming, [Part { ..rail, length: 2962 }]) fails PartTooLong {
    index: 0,
    longest: 2961,
  }

  var chooser = Chooser.new(trimming, [Part { ..rail, length: 2961 }])
  expect chooser.feed(3010).is_empty()
  expect chooser.feed(10) == [cut_waste(21, 21), cut_part(0, 25, 2986)]
  expect chooser.finish() == [end_waste(2990, 30)]
}

// ---- Margins ----

test "a rail keeps its margin from a knot, but not from the board's end" {
  var chooser = Chooser.new(saw, [Part { ..rail, margin: 30 }])
  expect (chooser.feed(2430) + chooser.feed(20, small_knot)).is_empty()
  expect chooser.finish() == [cut_part(0, 0, 2400), end_waste(2404, 46)]
  expect chooser.feed(2429) + chooser.feed(20, small_knot) + chooser.finish()
    == [end_waste(0, 2449)]
}

test "a rail keeps its margin from a knot in a support that's already committed" {
  var chooser = Chooser.new(saw, [Part { ..rail, margin: 30 }, nine_supports])
  expect (chooser.feed(380) + chooser.feed(20, small_knot) + chooser.feed(2460)).is_empty()
  expect chooser.feed_to(3400, rot) == [cut_part(1, 0, 400)]
  expect chooser.feed_to(3420, rot) == [cut_waste(22, 426), cut_part(0, 430, 2830)]
  expect chooser.feed_to(3860, rot).is_empty()
  expect chooser.finish() == [end_waste(2834, 1026)]
}

// README.md warns of this.
test "a hole only gets a margin if it's reported as a defect" {
  var chooser = Chooser.new(saw, [Part { ..line_of(1, :clear, 2400, 100), margin: 30 }])
  hole = each(Defects {}, rot)
  pieces = chooser.feed(100, hole, width: 0)
    + chooser.feed(2400)
    + chooser.feed(100, hole, width: 0)
    + chooser.finish()
  expect pieces
    == if hole == rot {
      [end_waste(0, 2600)]
    } else {
      [cut_waste(96, 96), cut_part(0, 100, 2500), end_waste(2504, 96)]
    }
}

// ---- Chopping waste ----

test "waste is chopped only if it's too long, and a chop may overhang the end" {
  var chooser = Chooser.new(Saw { ..saw, longest_waste: 300 }, [rail])
  expect chooser.feed(300, rot) + chooser.finish() == [end_waste(0, 300)]
  expect chooser.feed(302, rot) + chooser.finish() == [cut_waste(300, 300, kerf: 2)]
  expect chooser.feed(700, rot) + chooser.finish()
    == [cut_waste(300, 300), cut_waste(300, 604), end_waste(608, 92)]
}

test "the cut after a chop may be a shaving" {
  var chooser = Chooser.new(Saw { ..saw, longest_waste: 300 }, [rail])
  expect chooser.feed(304, rot) + chooser.feed(2404) + chooser.finish()
    == [cut_waste(300, 300), cut_part(0, 304, 2704)]

  shaving = Piece { start: 304, length: 0, kind: :waste, cut: Cut { at: 301, kerf: 1 } }
  expect chooser.feed(305, rot) + chooser.feed(2404) + chooser.finish()
    == [cut_waste(300, 300), shaving, cut_part(0, 305, 2705)]
}

test "each chop is committed when it falls due" {
  var chooser = Chooser.new(Saw { ..saw, longest_waste: 300 }, [rail])
  expect chooser.feed(700, rot).is_empty()
  expect chooser.feed_to(3300) == [cut_waste(300, 300)]
  expect chooser.feed_to(3600) == [cut_waste(300, 604)]
  expect chooser.feed_to(3690) == [cut_waste(88, 696), cut_part(0, 700, 3100)]
  expect chooser.feed_to(3800).is_empty()
  expect chooser.finish() == [cut_waste(300, 3404), cut_waste(300, 3708), end_waste(3712, 88)]
}

test "a chop that's due commits the part in its way, and chopping stops when the order is filled" {
  var chooser = Chooser.new(Saw { ..saw, longest_waste: 300 }, [one_rail])
  expect chooser.feed_to(3300) == [cut_part(0, 0, 2400)]
  expect chooser.feed_to(4000).is_empty()
  expect chooser.finish() == [end_waste(2404, 1596)]
  expect chooser.feed(4000) + chooser.finish() == [end_waste(0, 4000)]
}

test "a chop goes through a support's place when the best plan has no use for it" {
  var chooser = Chooser.new(Saw { ..saw, longest_waste: 200 }, [rail, nine_supports])
  expect (chooser.feed(280) + chooser.feed(20, small_knot) + chooser.feed(2400)).is_empty()
  expect chooser.feed_to(3200, rot) == [cut_waste(200, 200)]
  expect chooser.feed_to(3290, rot) == [cut_waste(92, 296), cut_part(0, 300, 2700)]
  expect chooser.feed_to(3300, rot).is_empty()
  expect chooser.finish() == [cut_waste(200, 2904), cut_waste(200, 3108), end_waste(3112, 188)]
}

// This is in micrometers.
test "rot is chopped as it falls due, with no search to hurry" {
  fine_saw = Saw {
    blade_width: 4000,
    distance: 3_500_000,
    longest_slice: 10_000,
    longest_waste: 10_000,
  }

  order = List.filled_by(100, line => {
    length = 200_000 + 4001 * line
    Part { length, width: 90_000, grade: :sound, value: length, quantity: 3 }
  })

  var chooser = Chooser.new(fine_saw, order), pieces = List<Piece>()
  for start in 0..6_000_000 by 10_000 {
    defects = if start < 2_500_000 { rot } else { Defects {} }
    for piece in chooser.push(Slice { length: 10_000, width: 150_000, defects }) {
      // Each chop comes from the last push that's in time for it.
      if pieces.size < 178 { expect start == piece.start / 10_000 * 10_000 + 3_500_000 }
      pieces.push(piece)
    }
  }

  pieces.append(chooser.finish())
  expect pieces[..178]
    == List.filled_by(178, at => cut_waste(10_000, 10_000 + 14_000 * at, kerf: 4000))
  expect pieces[178] == cut_waste(4000, 2_496_000, kerf: 4000)

  parts = parts_in(pieces)
  expect parts.size == 6 and parts[0].1 == 2_500_000
  expect parts.sum(part => order[part.0].value) == 3_476_569
  expect chooser.hurried_plans() == 0
}

// ---- Putting parts back ----

test "a part that's put back between boards is cut from the next" {
  var chooser = Chooser.new(saw, [one_rail])
  expect chooser.feed(2500).is_empty()
  expect chooser.finish() == [cut_part(0, 0, 2400), end_waste(2404, 96)] and chooser.is_filled()

  chooser.put_back(0)
  expect chooser.remaining(0) == 1 and not chooser.is_filled()
  expect chooser.feed(2500).is_empty()
  expect chooser.finish() == [cut_part(0, 0, 2400), end_waste(2404, 96)] and chooser.is_filled()
}

test "only a part that's been committed can be put back" {
  var chooser = Chooser.new(saw, [Part { ..rail, quantity: 2 }, Part { ..support, quantity: 0 }])
  for index in [0, 1] { expect chooser.put_back(index) fails :nothing_to_put_back }
  for index in [-1, 2, Int.min_value(), Int.max_value()] {
    expect chooser.put_back(index) fails :no_such_line
  }

  expect parts_in(chooser.feed(2500) + chooser.finish()) == [(0, 0)]
  chooser.put_back(0)
  expect chooser.remaining(0) == 2
  expect chooser.put_back(0) fails :nothing_to_put_back
  expect chooser.remaining(0) == 2
}

// README.md warns of this.
test "each put-back cuts another part, until the line's whole quantity remains" {
  var chooser = Chooser.new(saw, [line_of(2, :clear, 2400, 100)])
  both_rails = [cut_part(0, 0, 2400), cut_part(0, 2404, 4804), end_waste(4808, 92)]
  expect chooser.feed(4900) + chooser.finish() == both_rails

  for _ in 0..2 { chooser.put_back(0) }
  expect chooser.put_back(0) fails :nothing_to_put_back
  expect chooser.feed(4900) + chooser.finish() == both_rails and chooser.is_filled()
}

test "a part that's put back is cut again from the board that's running" {
  var chooser = Chooser.new(saw, [one_rail, nine_supports])
  expect chooser.feed_to(3400) == [cut_part(0, 0, 2400)]
  chooser.put_back(0)
  expect chooser.feed_to(5800) == [cut_part(0, 2404, 4804)]
  expect chooser.feed_to(6000).is_empty()
  expect chooser.finish()
    == [cut_part(1, 4808, 5208), cut_part(1, 5212, 5612), end_waste(5616, 384)]
  expect chooser.remaining(0) == 0 and chooser.remaining(1) == 7
}

test "a part that's put back keeps its margin from a knot that went by while it wasn't wanted" {
  var chooser =
    Chooser.new(Saw { ..saw, end_trim: 25 }, [Part { ..one_rail, margin: 30 }, nine_supports])
  expect parts_in(chooser.feed(2450) + chooser.finish()) == [(0, 25)]

  expect (chooser.feed(430) + chooser.feed(20, small_knot) + chooser.feed_to(1000)).is_empty()
  chooser.put_back(0)
  expect chooser.feed_to(2910).is_empty()
  expect chooser.feed_to(3020, rot) == [cut_waste(21, 21), cut_part(1, 25, 425)]
  expect chooser.feed_to(3470, rot) == [cut_waste(47, 476), cut_part(0, 480, 2880)]
  expect chooser.feed_to(3910, rot).is_empty()
  expect chooser.finish() == [end_waste(2884, 1026)]
}

test "a part that's put back takes the first place that's still in time at the next call" {
  var chooser = chooser_waiting_for_rails(Saw { ..saw, end_trim: each(0, 25) }, 5000)
  chooser.put_back(1)

  // With 0, the board ends.
  more = each(0, 1, 10)
  pieces = if more == 0 { chooser.finish() } else { chooser.feed(more, small_knot) }
  expect pieces[..2] == [cut_waste(2000 + more, 2000 + more), cut_part(1, 2004 + more, 2404 + more)]
}

test "a part that's put back can begin in wood that's passed the saw, while its end is in time" {
  var early = chooser_waiting_for_rails(saw, 3390)
  early.put_back(1)
  expect early.feed(10, small_knot) == [cut_part(1, 0, 400)]

  var late = chooser_waiting_for_rails(saw, 3391)
  late.put_back(1)
  expect late.feed(10, small_knot) == [cut_waste(401, 401), cut_part(1, 405, 805)]
}

test "a part that's put back too late for its wood waits for more, and keeps its margin" {
  var chooser = Chooser.new(saw, [rail, Part { ..support, quantity: 1, margin: 30 }])
  expect parts_in(chooser.feed(500) + chooser.finish()) == [(1, 0)]
  expect (chooser.feed(1000, small_knot) + chooser.feed(3000, rot)).is_empty()

  chooser.put_back(1)
  expect chooser.feed_to(7020, small_knot) == [cut_waste(4026, 4026), cut_part(1, 4030, 4430)]
}

test "a part that's put back skips the wood that's passed the saw since the last chop" {
  var chooser = chooser_waiting_for_rails(Saw { ..saw, longest_waste: 1000 }, 4990)
  chooser.put_back(1)
  expect chooser.feed(10, small_knot) == [cut_waste(996, 2000), cut_part(1, 2004, 2404)]
}

// ---- Boards for the rack ----

test "the rest of the board that filled the order stays whole, and the next is chopped" {
  var chooser = Chooser.new(Saw { ..saw, longest_waste: 300 }, [one_rail])
  expect chooser.feed_to(3300) == [cut_part(0, 0, 2400)]
  chooser.put_back(0)
  expect chooser.remaining(0) == 1 and not chooser.is_filled()
  expect chooser.feed_to(6000).is_empty()
  expect chooser.finish() == [end_waste(2404, 3596)]

  expect chooser.feed(700, rot) + chooser.finish()
    == [cut_waste(300, 300), cut_waste(300, 604), end_waste(608, 92)]
  expect parts_in(chooser.feed(2500) + chooser.finish()) == [(0, 0)]
}

test "every part that's put back during a board for the rack waits for the next" {
  var chooser = Chooser.new(saw, [two_supports])
  expect parts_in(chooser.feed(900) + chooser.finish()) == [(0, 0), (0, 404)]

  expect chooser.feed(100).is_empty()
  for _ in 0..2 { chooser.put_back(0) }
  expect chooser.remaining(0) == 2
  expect chooser.feed(800) + chooser.finish() == [end_waste(0, 900)]
  expect parts_in(chooser.feed(900) + chooser.finish()) == [(0, 0), (0, 404)]
}

test "a slice that's refused doesn't begin a board, but the shortest that's accepted does" {
  var chooser = Chooser.new(saw, [one_rail])
  expect parts_in(chooser.feed(2500) + chooser.finish()) == [(0, 0)]

  expect chooser.push(Slice { length: 11, width: 150 }) fails :too_long
  chooser.put_back(0)
  expect parts_in(chooser.feed(2500) + chooser.finish()) == [(0, 0)]

  expect chooser.feed(1).is_empty()
  chooser.put_back(0)
  expect chooser.feed(2499) + chooser.finish() == [end_waste(0, 2500)]
}

// ---- Hurried plans ----

test "a plan that reaches the search limit is counted" {
  // The most promising start is with the first part, because two of those would be best.
  order = [
    Part { ..support, length: 1000, value: 60, quantity: 1 },
    Part { ..rail, value: 95 },
    Part { ..support, length: 900, value: 30, quantity: 1 },
    Part { ..support, length: 900, value: 29, quantity: 1 },
  ]

  var patient = Chooser.new(saw, order)
  expect parts_in(patient.feed(2400) + patient.finish()) == [(1, 0)]
  expect patient.hurried_plans() == 0

  // The simple plan has the rail, and is counted all the same.
  var hurried = Chooser.new(saw, order, search_limit: 0)
  expect parts_in(hurried.feed(2400) + hurried.finish()) == [(1, 0)]
  expect hurried.hurried_plans() == 1
}

test "the default limit stops a search that would take too long, and the board is still used" {
  var chooser = chooser_with_hard_order()
  for _ in 0..5 { expect chooser.push(long_slice).is_empty() }
  pieces = chooser.finish()
  expect chooser.hurried_plans() == 1
  expect pieces.sum(piece => if piece.kind is :waste { piece.length } else { 0 }) < 1000
}

test "the default limit also stops each search while the board is still arriving" {
  var chooser = chooser_with_hard_order()
  for _ in 0..6 { expect chooser.push(long_slice).is_empty() }
  expect parts_in(chooser.push(long_slice)).size == 2 and chooser.hurried_plans() == 2
}

test "a short, valuable part doesn't take the only place for a rail" {
  bracket = Part { ..support, length: 300, value: 1500, quantity: 1 }
  var chooser = Chooser.new(
    Saw { ..saw, distance: 7000 },
    [Part { ..rail, value: 10_000, quantity: 1 }, bracket] + fillers(8),
  )
  pieces = chooser.feed(2400) + chooser.feed(3600, small_knot) + chooser.finish()
  expect parts_in(pieces).first() == (0, 0)
}

test "a hurried plan gives two different rails their places" {
  order = two_rail_order(short_value: 1500)
  limit = each(0, default_search_limit, 20_000_000)
  var chooser = Chooser.new(Saw { ..saw, distance: 8000 }, order, limit)
  lines = chooser.cut_striped([2400, 1200, 2400])
  value = lines.sum(line => order[line].value)
  expect lines.has(0) and lines.has(1) and value >= 21_370
  expect chooser.hurried_plans() == Int(limit < 20_000_000)
  if limit == 20_000_000 { expect value == 21_465 }
}

test "a hurried plan gives one line of rails all four of its places" {
  order = four_rail_order()
  limit = each(0, default_search_limit, 20_000_000)
  var chooser = Chooser.new(Saw { ..saw, distance: 7000 }, order, limit)
  lines = chooser.cut_striped([600, 1100, 600, 1300, 600, 1300, 600])
  value = lines.sum(line => order[line].value)
  expect lines.count(line => line == 0) == 4 and value >= 448_335
  expect chooser.hurried_plans() == Int(limit < 20_000_000)
  if limit == 20_000_000 { expect value == 448_415 }
}

test "a hurried push keeps the rails' places too" {
  order = four_rail_order()
  var chooser = Chooser.new(Saw { ..saw, distance: 5900 }, order, each(0, default_search_limit))
  expect chooser.cut_striped([600, 1100, 600, 1300, 600, 1300, 600, 900]).count(line => line == 0)
    == 4
  expect chooser.hurried_plans() > 0
}

// README.md gives this board.
test "a hurried plan can still lose a rail, to a short part that's worth more" {
  order = two_rail_order(short_value: 11_000)
  limit = each(default_search_limit, 20_000_000)
  var chooser = Chooser.new(Saw { ..saw, distance: 8000 }, order, limit)
  value = chooser.cut_striped([2400, 1200, 2400]).sum(line => order[line].value)
  expect (value, chooser.hurried_plans())
    == if limit == 20_000_000 { (30_965, 0) } else { (24_240, 1) }
}

// ---- Large jobs and large numbers ----

test "a board that tapers is planned quickly, though each wider part is worth twice the last" {
  order = List.filled_by(30, size => Part { ..rail, length: 96, width: size + 1, value: 1 << size })
  var chooser = Chooser.new(saw, order), pieces = List<Piece>()
  for width in reverse 1..31 { pieces.append(chooser.feed(100, width: width)) }
  expect parts_in(pieces + chooser.finish()) == List.filled_by(30, at => (29 - at, at * 100))
}

test "a board with thousands of defects is planned quickly" {
  order = List.filled(700, Part { ..support, length: 4, quantity: 1 })
  var chooser = Chooser.new(Saw { ..saw, distance: 70_000 }, order)
  for _ in 0..8000 {
    expect (chooser.feed(4) + chooser.feed(4, large_knot)).is_empty()
  }

  expect parts_in(chooser.finish()).size == 700
}

test "the largest and smallest numbers can be used together" {
  huge_saw = Saw { blade_width: 1, distance: max_length, longest_slice: max_length / 2 }
  huge = Part {
    length: max_length / 2 - 2,
    width: max_length,
    grade: :clear,
    value: 1_000_000_000,
    quantity: Int.max_value(),
  }

  tiny = Part { length: 1, width: 1, grade: :clear, value: 1_000_000_000, quantity: 2 }

  var chooser = Chooser.new(huge_saw, [huge, tiny]), pieces = List<Piece>()
  for _ in 0..40 {
    pieces.append(chooser.push(Slice { length: max_length / 2, width: Int.max_value() }))
  }

  pieces.append(chooser.finish())
  expect chooser.remaining(0) == Int.max_value() - 40 and chooser.remaining(1) == 0
  expect pieces.last() == end_waste(19_999_999_964, 36)
}

test "the largest settings can be used" {
  huge_saw = Saw {
    blade_width: 4,
    distance: max_length,
    longest_slice: max_length / 2,
    end_trim: 499_997_596,
    longest_waste: max_length,
  }

  expect Chooser.new(huge_saw, [Part { ..rail, margin: max_length }]) fails PartTooLong {
    index: 0,
    longest: -500_000_004,
  }

  var chooser = Chooser.new(huge_saw, [Part { ..rail, margin: 499_997_596 }])
  var pieces = List<Piece>()
  for defects in [rot, rot, Defects {}, Defects {}] {
    pieces.append(chooser.push(Slice { length: max_length / 2, width: 150, defects }))
  }

  expect pieces + chooser.finish() == [
    cut_waste(max_length, max_length),
    cut_waste(499_997_588, 1_499_997_592),
    cut_part(0, 1_499_997_596, 1_499_999_996),
    cut_part(0, 1_500_000_000, 1_500_002_400),
    end_waste(1_500_002_404, 499_997_596),
  ]
}
