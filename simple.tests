import ./helpers { between }

fn Plan.places(self) -> List<(Int, Int)> { @parts.map(part => (part.line, part.start)) }

test "the most valuable line is placed first, and the others fill the gaps that it leaves" {
  plan = simple_plan([between(0, 3, 9, Int.max_value(), 0, 17), between(1, 5, 10, 1, 6, 15)], 20)
  expect plan.places() == [(0, 0), (0, 3), (1, 6), (0, 11), (0, 14), (0, 17)] and plan.value == 55
}

test "lines of equal value are placed as they're listed in the order" {
  plan = simple_plan([between(1, 2, 7, 1, 0, 8), between(0, 5, 7, 1, 0, 5)], 10)
  expect plan.places() == [(0, 0), (1, 5)]
}

test "a part takes its first place, even if that's the only one for a lesser part" {
  plan = simple_plan([between(0, 5, 10, 1, 0, 5), between(1, 5, 9, 1, 0, 0)], 10)
  expect plan.places() == [(0, 0)] and plan.value == 10
}
