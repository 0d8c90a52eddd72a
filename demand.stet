// What the search needs to know of an order line: what its part is worth, and where it can lie.

import ./wood { Quantity, Value }

// The positions from `first` to `last`, both included.
pub data Starts { first: Int, last: Int }

pub spec fn Starts.has(self, position: Int) -> Bool { @first <= position <= @last }

pub data Demand {
  // The line's index in the order.
  line: Size,
  // The part's length, plus the cut after it.
  span: Int,
  value: Value,
  quantity: Quantity,
  // Where the part can begin, in order along the board.
  starts: List<Starts>,
}

// Returns the first place that the part can begin, at `position` or after it.
pub fn Demand.first_start(self, position: Int) -> Int? {
  starts = try @starts.get(@starts.partition_point(each => each.last < position))
  max(starts.first, position)
}

// Returns the last place that the part can begin, at `position` or before it.
pub fn Demand.last_start(self, position: Int) -> Int? {
  starts = try @starts.last_where(each => each.first <= position)
  min(starts.last, position)
}

// Returns whether this part is worth more for its length than the other.
pub fn Demand.is_denser_than(self, other: Demand) -> Bool {
  @value * other.span > other.value * @span
}
