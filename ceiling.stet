// Works out the most that each tail of the wood could be worth, if there were no end to the order.
// That's exact until a line is nearly filled, so the search usually goes straight to the best plan.

import ./demand { Demand, End, max_reach }
import ./wood { max_value }

// The wood from `position` on is worth `value`.
data Step { position: Int, value: Int }

// Each part takes up some of the wood, which is what keeps a step's value inside an Int.
spec fn Step.is_within(self, end: Int, grain: Int) -> Bool {
  @position >= end - max_reach and 0 <= @value <= max_value * (end + grain - @position)
}

// It only has a step where the value changes, so its size doesn't follow the caller's unit of
// length. Positions fall from one step to the next, and values rise.
pub type Ceiling { steps: List<Step> }
  claim @steps.size > 0 and every step in @steps { step.value >= 0 }

pub spec fn Ceiling.reaches(self, end: Int) -> Bool { @steps[0].position >= end }

// Positions are rounded up to one of about this many, so that a fine unit of length costs little
// more time than millimeters do. That can only raise the ceiling, so the search still finds the
// best plan.
const resolution = 8192

// Returns none if no part fits, or if one is so short that it would be lost in the rounding.
pub fn Ceiling.new(demands: [Demand], end: End) -> Ceiling? {
  proved require every demand in demands { demand.is_within(0, end) }
  claim never panics
  claim terminates
  claim if result is some(ceiling) { ceiling.reaches(end) }

  // The search limit doesn't cover this work, so it may only try each line once for each position.
  claim Demand.last_start.calls.size <= demands.size * (resolution + 1)

  first = try demands.filter_map(demand => demand.first_start(0)).min()
  grain = (end - first).ceil_div(resolution)
  if demands.any(demand => demand.span < grain) { return none }

  var steps: List<Step> = [Step { position: end.round_up(grain), value: 0 }]

  // For each demand, the first step that its part could go in front of, and add something.
  var bases = List.filled(demands.size, 0)
  loop {
    invariant steps.size > 0 and end <= steps[0].position < end + grain
    invariant bases.size == demands.size and every base in bases { 0 <= base < steps.size }
    invariant every step in steps { step.is_within(end, grain) }
    decreases max_value * (max_reach + grain) - steps[steps.size - 1].value

    highest = steps[steps.size - 1].value
    var next: Step? = none
    for index, demand in demands {
      invariant bases.size == demands.size and every base in bases { 0 <= base < steps.size }
      invariant if next is some(found) { found.value > highest and found.is_within(end, grain) }

      while steps[bases[index]].value + demand.value <= highest {
        invariant bases.size == demands.size and every base in bases { 0 <= base < steps.size }
        decreases steps.size - bases[index]

        bases[index] += 1
      }

      base = steps[bases[index]]
      start = demand.last_start(base.position - demand.span) else continue
      step = Step { position: start.round_up(grain), value: base.value + demand.value }
      if next is some(found) and (found.position, found.value) >= (step.position, step.value) {
        continue
      }

      next = step
    }

    // A second step at one position would be of no use, and each later part could double them.
    step = next else break
    edit last = steps[steps.size - 1]
    if step.position < last.position { steps.push(step) } else { last.value = step.value }
  }

  Ceiling { steps }
}

// Returns the most that the wood from `position` on could be worth.
pub fn Ceiling.at(self, position: Int) -> Int {
  proved require @reaches(position)
  claim result >= 0

  @steps[@steps.partition_point(step => step.position >= position) - 1].value
}
