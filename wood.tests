test "wood is graded by its worst defect" {
  expect grade_of(Defects {}) == :clear
  expect grade_of(Defects { stain: true }) == :sound
  expect grade_of(Defects { small_knot: true }) == :sound
  expect grade_of(Defects { small_knot: true, large_knot: true }) == :rustic
  expect grade_of(Defects { small_knot: true, split: true }) == :reject
  expect grade_of(Defects { large_knot: true, rot: true }) == :reject
}

test "a part takes wood that's at least as good and as wide as it needs" {
  support = Part { length: 400, width: 90, grade: :sound, value: 10, quantity: 1 }
  expect support.accepts(:clear, 90) and support.accepts(:sound, 200)
  expect not support.accepts(:rustic, 90) and not support.accepts(:clear, 89)
}
