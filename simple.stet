// Makes the plan that someone would mark on a board by hand. It needs no search, so it's what a
// hurried one falls back on.

part proofs/simple

import ./demand { Demand, End, have_own_lines, max_reach }
import ./placing { Placing, Plan, can_be_cut, uses }
import ./wood { max_value }

// Takes the lines by value, highest first, and equal ones as they're listed in the order. Each
// wanted part goes at the first place that's still free for it.
pub fn simple_plan(take demands: List<Demand>, end: End) -> Plan {
  proved require have_own_lines(demands) and every demand in demands { demand.is_within(0, end) }
  claim can_be_cut(result.parts, old demands)

  demands.sort_by(demand => (-demand.value, demand.line))
  var parts = List<Placing>(), value = 0
  for at, demand in demands {
    invariant lie_in_order(parts) and 0 <= value <= max_value * parts.size
    invariant every part in parts {
      any index in 0..at { is_placing_of(part, demands[index]) }
    }

    invariant every index, each in demands {
      uses(parts, each.line) <= if index < at { each.quantity } else { 0 }
    }

    count_before = parts.size
    parts = fit_among(parts, demand)
    proof are_few(parts, end)
    value += (parts.size - count_before) * demand.value
  }

  proof can_cut_all(parts, demands, old demands)
  Plan { parts, value }
}

// Returns `placed` with the demand's parts in its gaps, in order along the board.
fn fit_among(placed: [Placing], demand: Demand) -> List<Placing> {
  proved require lie_in_order(placed)
  proved require every starts in demand.starts { starts.last + demand.span <= Int.max_value() }
  claim lie_in_order(result) and result.size >= placed.size
  claim every part in result { placed.has(part) or is_placing_of(part, demand) }
  claim every line: Int {
    uses(result, line) <= uses(placed, line) + if line == demand.line { demand.quantity } else { 0 }
  }

  var parts = List<Placing>(), next = 0, left = demand.quantity
  while left > 0 and demand.first_start(parts.last()?.end else 0) is some(start) {
    // The parts of `placed` before `next` have been copied.
    invariant 0 <= next <= placed.size and next <= parts.size and left >= 0

    // No new part has run into the rest of them.
    invariant next == placed.size or (parts.last()?.end else 0) <= placed[next].start
    invariant every line: Int {
      uses(parts, line)
        == uses(placed[..next], line) + if line == demand.line { demand.quantity - left } else { 0 }
    }

    decreases (left, placed.size - next)

    end = start + demand.span
    if placed.get(next) is some(other) and other.start < end {
      parts.push(other)
      next += 1
    } else {
      parts.push(Placing { line: demand.line, start, end })
      left -= 1
    }
  }

  parts.extend(placed[next..])
  parts
}
