// Works out the most that each tail of the wood could be worth, if there were no end to the order.
// That's exact until a line is nearly filled, so the search usually goes straight to the best plan.

import ./demand { Demand }

// The wood from `position` on is worth `value`.
data Step { position: Int, value: Int }

// It only has a step where the value changes, so its size doesn't follow the caller's unit of
// length. Positions fall from one step to the next, and values rise.
pub type Ceiling { steps: List<Step> }

// Positions are rounded up to one of about this many, so that a fine unit of length costs little
// more time than millimeters do. That can only raise the ceiling, so the search still finds the
// best plan.
const resolution = 8192

// Returns none if no part fits, or if one is so short that it would be lost in the rounding.
pub fn Ceiling.new(demands: [Demand], end: Int) -> Ceiling? {
  first = try demands.filter_map(demand => demand.first_start(0)).min()
  grain = (end - first).ceil_div(resolution)
  if demands.any(demand => demand.span < grain) { return none }

  var steps: List<Step> = [Step { position: end.round_up(grain), value: 0 }]

  // For each demand, the first step that its part could go in front of, and add something.
  var bases = List.filled(demands.size, 0)
  loop {
    highest = steps[steps.size - 1].value
    var next: Step? = none
    for index, demand in demands {
      while steps[bases[index]].value + demand.value <= highest { bases[index] += 1 }
      base = steps[bases[index]]
      start = demand.last_start(base.position - demand.span) else continue
      step = Step { position: start.round_up(grain), value: base.value + demand.value }
      if next is some(found) and (found.position, found.value) >= (step.position, step.value) {
        continue
      }

      next = step
    }

    // A second step at one position would be of no use, and each later part could double them.
    step = next else break
    edit last = steps[steps.size - 1]
    if step.position < last.position { steps.push(step) } else { last.value = step.value }
  }

  Ceiling { steps }
}

// Returns the most that the wood from `position` on could be worth.
pub fn Ceiling.at(self, position: Int) -> Int {
  @steps[@steps.partition_point(step => step.position >= position) - 1].value
}
