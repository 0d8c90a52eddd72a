import ./helpers { between }

test "the ceiling follows the defects, and ignores the quantities" {
  demands = [between(0, 3, 10, 1, 0, 7), between(0, 5, 40, 1, 2, 2)]
  ceiling = Ceiling.new(demands, 10) else panic("both parts fit")
  expect [0, 2, 3, 4, 5, 7, 8, 10].map(position => ceiling.at(position))
    == [50, 50, 20, 20, 10, 10, 0, 0]
}

test "there's no ceiling if it would need a step for each of many thousands of parts" {
  expect Ceiling.new([between(0, 2, 1, 1, 0, 16_382)], 16_384)?.at(0) == 8192
  expect Ceiling.new([between(0, 2, 1, 1, 0, 16_383)], 16_385) is none
}

test "the ceiling has one step for a position, however many ways there are to fill the rest" {
  demands = List.filled_by(12, at => between(0, 10, 1 << (11 - at), 1, at * 10, at * 10))
  ceiling = Ceiling.new(demands, 120) else panic("the parts fit")
  expect ceiling.steps.size == 13 and ceiling.at(0) == 4095 and ceiling.at(100) == 3
}
