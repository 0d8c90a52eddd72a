// The terms and lemmas that the simple plan's own proof uses. Nothing here runs.

part of simple

// Whether the part is one of this demand's, in a place that it allows.
spec fn is_placing_of(part: Placing, demand: Demand) -> Bool {
  part.line == demand.line
    and demand.can_start_at(part.start)
    and part.end == part.start + demand.span
}

spec fn lie_in_order(parts: [Placing]) -> Bool {
  every at, part in parts {
    0 <= part.start < part.end and (at == 0 or parts[at - 1].end <= part.start)
  }
}

// Each part takes up some of the wood, which is what keeps a plan's value inside an Int.
proof fn are_few(parts: [Placing], end: Int) {
  require lie_in_order(parts)
    and every part in parts { end - max_reach <= part.start and part.end <= end }
  claim parts.size <= max_reach

  prove every at, part in parts { end - max_reach + at < part.end }
}

proof fn can_cut_all(parts: [Placing], sorted: [Demand], demands: [Demand]) {
  require lie_in_order(parts) and is_permutation(sorted, demands)
  require every part in parts {
    any demand in sorted { is_placing_of(part, demand) }
  }

  require every demand in sorted { uses(parts, demand.line) <= demand.quantity }
  claim can_be_cut(parts, demands)
}
