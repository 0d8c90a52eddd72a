// A plan, as both the search and the simple plan make it.

import ./demand { Demand }

// One part of an order line. With its cut, it takes the wood from `start` up to `end`.
pub data Placing { line: Size, start: Int, end: Int }

// The parts are in order along the board. A plan `is_hurried` if the search reached its limit, so
// that there may be a better one.
pub data Plan { parts: List<Placing>, value: Int, is_hurried: Bool = false }

// Whether each part lies where it can, after the one before it, and is still wanted by then.
pub spec fn can_be_cut(parts: [Placing], demands: [Demand]) -> Bool {
  every at, part in parts {
    (at == 0 or parts[at - 1].end <= part.start) and any demand in demands {
      demand.line == part.line
        and demand.can_start_at(part.start)
        and part.end == part.start + demand.span
        and uses(parts[..at], part.line) < demand.quantity
    }
  }
}

// How many of the parts are for this line.
pub spec fn uses(parts: [Placing], line: Int) -> Int { parts.count(part => part.line == line) }
