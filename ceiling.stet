// Works out the most that each tail of the wood could be worth, if there were no end to the order.
// That's exact until a line is nearly filled, so the search usually goes straight to the best plan.

import ./demand { Demand }

// The wood from `position` on is worth `value`.
data Step { position: Int, value: Int }

// It only has a step where the value changes, so its size doesn't follow the caller's unit of
// length. Positions fall from one step to the next, and values rise.
pub type Ceiling { steps: List<Step> }

pub fn Ceiling.new(demands: [Demand], end: Int) -> Ceiling {
  grain = grain_for(demands, end)
  var steps: List<Step> = [Step { position: end.round_up(grain), value: 0 }]

  // For each demand, the first step that its part could go in front of, and add something.
  var bases = List.filled(demands.size, 0)
  loop {
    highest = steps[steps.size - 1].value
    var next: Step? = none
    for index, demand in demands {
      while steps[bases[index]].value + demand.value <= highest { bases[index] += 1 }
      base = steps[bases[index]]
      start = demand.last_start(base.position - demand.span) else continue
      position = start.round_up(grain)
      if next is some(found) and found.position >= position { continue }
      next = Step { position, value: base.value + demand.value }
    }

    steps.push(next else break)
  }

  Ceiling { steps }
}

// Positions are rounded up to one of about this many, so that a fine unit of length costs no more
// time than millimeters do. That can only raise the ceiling, so the search still finds the best
// plan.
const resolution = 8192

// Returns what to round positions to. Every part has to move the position, or the steps would never
// end.
fn grain_for(demands: [Demand], end: Int) -> Int {
  start = demands.filter_map(demand => demand.first_start(0)).min() else return 1
  var grain = (end - start).ceil_div(resolution)
  for demand in demands { grain = min(grain, demand.span) }
  grain
}

// Returns the most that the wood from `position` on could be worth.
pub fn Ceiling.at(self, position: Int) -> Int {
  @steps[@steps.partition_point(step => step.position >= position) - 1].value
}
