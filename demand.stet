// What the search needs to know of an order line: what its part is worth, and where it can lie.

import ./wood { Quantity, Value, max_length }

// The most wood that one plan covers. Parts that began any farther back would have missed the saw.
// It keeps a plan's value inside an Int.
pub const max_reach = 2 * max_length

// Where the wood that's planned ends, allowing for the last part's cut.
pub type End = Int where 0 <= it <= (1 << 62) + max_length

pub type Span = Int where 1 <= it <= 2 * max_length

// The positions from `first` to `last`, both included.
pub data Starts { first: Int, last: Int } where first <= last

pub spec fn Starts.has(self, position: Int) -> Bool { @first <= position <= @last }

pub spec fn are_in_order(starts: [Starts]) -> Bool {
  every i in 0..starts.size {
    every j in 0..i { starts[j].last < starts[i].first }
  }
}

pub data Demand {
  // The line's index in the order.
  line: Size,
  // The part's length, plus the cut after it.
  span: Span,
  value: Value,
  quantity: Quantity,
  // Where the part can begin, in order along the board.
  starts: List<Starts>,
}

pub spec fn Demand.can_start_at(self, position: Int) -> Bool {
  any starts in @starts { starts.has(position) }
}

pub spec fn Demand.is_wanted(self) -> Bool { @quantity > 0 and not @starts.is_empty() }

// Whether the part's starts are in order, and keep it and its cut between `start` and `end`.
pub spec fn Demand.is_within(self, start: Int, end: Int) -> Bool {
  are_in_order(@starts) and every starts in @starts {
    starts.first >= max(start, end - max_reach) and starts.last + @span <= end
  }
}

// Whether no two of the demands are for the same line.
pub spec fn have_own_lines(demands: [Demand]) -> Bool {
  every i in 0..demands.size {
    every j in 0..demands.size { i == j or demands[i].line != demands[j].line }
  }
}

// Returns the first place that the part can begin, at `position` or after it.
pub fn Demand.first_start(self, position: Int) -> Int? {
  claim if result is some(start) { start >= position and @can_start_at(start) }
  claim every other: Int {
    if are_in_order(@starts) and other >= position and @can_start_at(other) {
      result is some(start) and start <= other
    }
  }

  starts = try @starts_from(position).first()
  max(starts.first, position)
}

// Returns a limit on how many of `wanted` parts fit from `position` on. It's exact if it's 2 or
// less.
pub fn Demand.most_that_fit(self, wanted: Int, position: Int) -> Int {
  proved require wanted >= 0 and are_in_order(@starts)
  proved require every starts in @starts { starts.first >= 0 }
  claim 0 <= result <= wanted

  last = @starts.last()?.last else return 0
  if last < position { return 0 }
  if wanted <= 1 { return wanted }

  first = max(@starts_from(position)[0].first, position)
  1 + min(wanted - 1, (last - first) / @span)
}

fn Demand.starts_from(self, position: Int) -> [Starts] {
  @starts[@starts.partition_point(each => each.last < position)..]
}

// Returns the last place that the part can begin, at `position` or before it.
pub fn Demand.last_start(self, position: Int) -> Int? {
  claim if result is some(start) { start <= position and @can_start_at(start) }
  claim every other: Int {
    if are_in_order(@starts) and other <= position and @can_start_at(other) {
      result is some(start) and start >= other
    }
  }

  starts = try @starts.get(@starts.partition_point(each => each.first <= position) - 1)
  min(starts.last, position)
}

// Returns whether this part is worth more for its length than the other.
pub fn Demand.is_denser_than(self, other: Demand) -> Bool {
  @value * other.span > other.value * @span
}
