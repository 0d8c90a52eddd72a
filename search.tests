import random
import ./demand { Starts }
import ./helpers { anywhere, between }

fn Plan.lines(self) -> List<Size> { @parts.map(part => part.line) }

test "two lesser parts beat the one that's worth most for its length" {
  plan = best_plan([anywhere(0, 6, 70, 9, 10), anywhere(1, 5, 50, 9, 10)], 0, 10)
  expect plan.lines() == [1, 1] and plan.value == 100
}

test "a plan keeps to the quantities" {
  plan = best_plan([anywhere(0, 6, 70, 9, 10), anywhere(1, 5, 50, 1, 10)], 0, 10)
  expect plan.lines() == [0] and plan.value == 70
}

test "of equal plans, the one that begins with the denser part is chosen" {
  expect best_plan([anywhere(0, 2, 1, 9, 10), anywhere(1, 8, 70, 9, 10)], 0, 10).lines() == [1, 0]
}

test "of equal plans, the one that begins sooner is chosen" {
  rail = between(1, 5, 70, 1, first: 3, last: 3)
  expect best_plan([anywhere(0, 2, 1, 1, 10), rail], 0, 10).lines() == [0, 1]
}

test "the denser part comes first even if the same parts were tried in another order" {
  // The lesser part looks the more promising start, since the third one could follow it.
  demands = [anywhere(0, 5, 6, 1, 7), anywhere(1, 2, 2, 1, 7), anywhere(2, 3, 5, 1, 7)]
  expect best_plan(demands, 0, 7).lines() == [0, 1]
}

test "a plan isn't hurried if there was nothing better to try, even at the limit" {
  plan = best_plan([anywhere(0, 5, 50, 9, 10)], 0, 10, limit: 0)
  expect plan.lines() == [0, 0] and not plan.is_hurried
}

test "with no demands, the plan is empty" { expect best_plan([], 0, 10).lines().is_empty() }

// The plain version tries every part at every position.
fn most_value(demands: [Demand], edit left: List<Int>, position: Int) -> Int {
  var most = 0
  for index, demand in demands {
    if left[index] == 0 { continue }

    left[index] -= 1
    for starts in demand.starts {
      for start in max(starts.first, position)..=starts.last {
        most = max(most, demand.value + most_value(demands, edit left, start + demand.span))
      }
    }

    left[index] += 1
  }

  most
}

// Returns what the plan is worth, or none if it doesn't fit or has too many of a part.
fn worth(plan: Plan, demands: [Demand]) -> Int? {
  var position = 0, total = 0
  for line in plan.lines() {
    demand = demands[line]
    if plan.lines().count(each => each == line) > demand.quantity { return none }
    starts = try demand.starts.first_where(each => each.last >= position)
    position = max(starts.first, position) + demand.span
    total += demand.value
  }

  total
}

const board_end = 22

fn random_demands(seed: u64) -> List<Demand> {
  var rng = random.new(seed), demands = List<Demand>()
  for line in 0..1 + rng.below(4) {
    span = 3 + rng.below(7)
    var starts = List<Starts>(), first = rng.below(6)
    while first + span <= board_end {
      last = min(first + rng.below(10), board_end - span)
      starts.push(Starts { first, last })
      first = last + 2 + rng.below(8)
    }

    demands.push(Demand {
      line,
      span,
      value: 1 + rng.below(12),
      quantity: 1 + rng.below(3),
      starts,
    })
  }

  demands
}

test "a plan fits, and is worth as much as any other" (seed: u64) {
  demands = random_demands(seed)
  var left: List<Int> = demands.map(demand => demand.quantity)
  plan = best_plan(demands, 0, board_end)
  expect worth(plan, demands) == plan.value
  expect plan.value == most_value(demands, edit left, 0)
}

// Returns what plans are compared by, so that the better has the higher rank.
fn rank(parts: [Placing], demands: [Demand]) -> (Int, Int, F64, Int) {
  first = parts.first() else return (0, 0, 0.0, 0)
  density = F64(demands[first.line].value) / F64(demands[first.line].span)
  (parts.sum(part => demands[part.line].value), -first.start, density, -first.line)
}

test "a hurried plan is the better of the search's and the simple plan, by the rule for ties" {
  demands = random_demands(u64(each(0..3000)))
  var search = Search.new(demands, board_end)
  is_complete = search.run(0, 0)
  found = search.best_parts()
  simple = simple_plan(demands, board_end).parts

  plan = best_plan(demands, 0, board_end, limit: 0)
  expect plan.parts == if rank(simple, demands) > rank(found, demands) { simple } else { found }
  expect worth(plan, demands) == plan.value and plan.is_hurried == not is_complete
}

const scale = 100_003

fn in_fine_unit(demands: [Demand]) -> List<Demand> {
  demands.map(demand => Demand {
    ..demand,
    span: demand.span * scale,
    starts: demand.starts.map(each => Starts {
      first: each.first * scale,
      last: each.last * scale,
    }),
  })
}

test "the best plan is the same in a unit that's too fine for the ceiling to follow" (seed: u64) {
  demands = random_demands(seed)
  fine = in_fine_unit(demands)
  plan = best_plan(fine, 0, board_end * scale)
  expect worth(plan, fine) == plan.value

  coarse = best_plan(demands, 0, board_end)
  expect plan.value == coarse.value and plan.lines().first() == coarse.lines().first()
}

test "a plan is still the best when one part is too short for there to be a ceiling" (seed: u64) {
  demands = random_demands(seed)
  end = board_end * scale + 1

  // It only fits after all the others.
  speck = between(demands.size, 1, 1, 1, first: end - 1, last: end - 1)
  fine = in_fine_unit(demands) + [speck]
  var left: List<Int> = demands.map(demand => demand.quantity)
  expect worth(best_plan(fine, 0, end), fine) == most_value(demands, edit left, 0) + 1
}

test "a part that's worth more than all the rest keeps its one or two places, whatever the limit" (
  seed: u64,
) {
  var rng = random.new(seed)
  rest = List.filled_by(1 + rng.below(5), line => {
    anywhere(line + 1, 1 + rng.below(9), 1 + rng.below(30), 1 + rng.below(3), 100)
  })

  // Each place has room for just one rail.
  places =
    [rng.below(10), 55 + rng.below(10)].map(first => Starts { first, last: first + rng.below(5) })
  rail = Demand {
    line: 0,
    span: 30,
    value: 1 + rest.sum(demand => demand.value * demand.quantity),
    quantity: each(1, 2, 9),
    starts: places.first_items(each(1, 2)),
  }

  plan = best_plan([rail] + rest, 0, 100, limit: each(0, 50))
  expect plan.lines().count(line => line == 0) == min(rail.quantity, rail.starts.size)
}

test "parts that are far shorter than the wood are all planned" {
  expect best_plan([anywhere(0, 2, 1, 99_999, 100_000)], 0, 100_000).value == 50_000
}

// No search of these could be finished. They're priced by length, and every span is even while the
// wood's length is odd, so there always seems to be a better plan.
fn endless_demands(count: Size) -> List<Demand> {
  List.filled_by(count, line => {
    span = 2 * (200_000 + 1009 * line + line * line)
    anywhere(line, span, span, 1, endless_end)
  })
}

const endless_end = 6_000_001

test "the limit bounds the work, at the sizes that callers use" {
  count = each(30, 100)
  limit = each(1000, 20_000, 200_000, 500_000)
  demands = endless_demands(count)
  var search = Search.new(demands, endless_end)
  expect not search.run(0, limit)

  // This doesn't rely on the search's own count. Each line was placed after each plan in `tried`.
  placings = search.tried.size * count

  // The first plan is finished whatever the limit is.
  first_plan = best_plan(demands, 0, endless_end, limit: 0)
  expect limit / 2 < placings <= max(limit, first_plan.parts.size * count)
}
