// Makes the plan that someone would mark on a board by hand. It needs no search, so it's what a
// hurried one falls back on.

import ./demand { Demand, End }
import ./search { Placing, Plan, can_be_cut, have_own_lines }

// Takes the lines by value, highest first, and equal ones as they're listed in the order. Each
// wanted part goes at the first place that's still free for it.
pub fn simple_plan(take demands: List<Demand>, end: End) -> Plan {
  proved require have_own_lines(demands) and every demand in demands { demand.is_within(0, end) }
  claim can_be_cut(result.parts, old demands)

  demands.sort_by(demand => (-demand.value, demand.line))
  var parts = List<Placing>(), value = 0
  for demand in demands {
    count_before = parts.size
    parts = fit_among(parts, demand)
    value += (parts.size - count_before) * demand.value
  }

  Plan { parts, value }
}

// Returns `placed` with the demand's parts in its gaps, in order along the board.
fn fit_among(placed: [Placing], demand: Demand) -> List<Placing> {
  var parts = List<Placing>(), next = 0, left = demand.quantity
  while left > 0 and demand.first_start(parts.last()?.end else 0) is some(start) {
    end = start + demand.span
    if placed.get(next) is some(other) and other.start < end {
      parts.push(other)
      next += 1
    } else {
      parts.push(Placing { line: demand.line, start, end })
      left -= 1
    }
  }

  parts.extend(placed[next..])
  parts
}
