import ./wood { Defects }

const rail = Part { length: 20, width: 100, grade: :clear, value: 9, quantity: 1 }
const spaced_rail = Part { ..rail, margin: 4 }
const support = Part { length: 5, width: 60, grade: :sound, value: 1, quantity: 1 }

const flawless = Slice { length: 10, width: 100 }
const knotty = Slice { length: 2, width: 100, defects: Defects { small_knot: true } }
const narrow = Slice { length: 3, width: 99 }

fn scan_of(slices: [Slice], order: [Part] = [rail, support]) -> Scan {
  var scan = Scan.new(order)
  for slice in slices { scan.add(slice) }
  scan
}

test "slices merge until the grade changes, or the width matters to a part" {
  scan = scan_of([
    flawless,
    Slice { length: 5, width: 117 },
    knotty,
    knotty,
    narrow,
    Slice { length: 1, width: 60 },
    Slice { length: 1, width: 59 },
  ])

  expect scan.stretches == [
    Stretch { start: 0, end: 15, grade: :clear, width: 100 },
    Stretch { start: 15, end: 19, grade: :sound, width: 100 },
    Stretch { start: 19, end: 23, grade: :clear, width: 60 },
    Stretch { start: 23, end: 24, grade: :clear, width: 0 },
  ]
}

test "a part starts after whatever would spoil it" {
  scan = scan_of([flawless, knotty, flawless, narrow, flawless])
  expect scan.earliest_start(support, 0) == 0
  expect scan.earliest_start(rail, 0) == 25
}

test "a part may end just where a defect begins" {
  expect scan_of([flawless, flawless, knotty]).earliest_start(rail, 0) == 0
}

test "wood that's been cut off is forgotten" {
  var scan = scan_of([flawless, knotty, flawless, flawless])
  scan.cut_off(13)
  expect scan.stretches == [Stretch { start: 12, end: 32, grade: :clear, width: 100 }]
  expect scan.earliest_start(rail, 13) == 13
}

test "a part can begin wherever enough neighboring stretches suit it" {
  scan = scan_of([flawless, flawless, knotty, narrow, flawless, flawless, flawless])
  expect scan.starts(rail, 0, 54) == [Starts { first: 0, last: 0 }, Starts { first: 25, last: 34 }]
  expect scan.starts(support, 0, 54) == [Starts { first: 0, last: 49 }]
  expect scan.starts(rail, 0, 19).is_empty()
}

test "a defect doesn't let a part begin sooner than it was asked to" {
  scan = scan_of([knotty, flawless, flawless, flawless])
  expect scan.earliest_start(rail, 5) == 5 and scan.earliest_start(rail, 99) == 99
  expect scan.starts(rail, 5, 32) == [Starts { first: 5, last: 12 }]
}

test "a margin is kept from defects, but not from narrow wood or the ends" {
  scan = scan_of(
    [
      flawless,
      flawless,
      narrow,
      flawless,
      flawless,
      flawless,
      knotty,
      flawless,
      flawless,
      flawless,
    ],
    [spaced_rail],
  )
  expect scan.starts(spaced_rail, 0, 85) == [
    Starts { first: 0, last: 0 },
    Starts { first: 23, last: 29 },
    Starts { first: 59, last: 65 },
  ]
}

test "a margin reaches past narrow wood on either side of a defect" {
  wide = Slice { length: 22, width: 100 }
  scan = scan_of([wide, narrow, knotty, narrow, wide], [spaced_rail])
  expect scan.starts(spaced_rail, 0, 52)
    == [Starts { first: 0, last: 1 }, Starts { first: 31, last: 32 }]
  expect scan.starts(spaced_rail, 2, 52) == [Starts { first: 31, last: 32 }]
  expect scan.earliest_start(spaced_rail, 1) == 1 and scan.earliest_start(spaced_rail, 2) == 31
}

test "a defect that's been cut off is kept until no margin can reach it" {
  var scan = scan_of([flawless, knotty, flawless], [spaced_rail])
  scan.cut_off(15)
  expect scan.earliest_start(spaced_rail, 15) == 16
  scan.cut_off(16)
  expect scan.stretches.size == 1
}
