// Works out the most that each tail of the wood could be worth, if there were no end to the order.
// That's exact until a line is nearly filled, so the search usually goes straight to the best plan.

import ./demand { Demand, End, max_reach }
import ./wood { max_value }

// The wood from `position` on is worth `value`.
data Step { position: Int, value: Int }

// Each part takes up some of the wood, which is what keeps a step's value inside an Int.
spec fn Step.is_within(self, end: Int, grain: Int) -> Bool {
  @position >= end - max_reach
    and @position % grain == 0
    and 0 <= @value <= max_value * (end + grain - @position)
}

// It only has a step where the value changes, so its size doesn't follow the caller's unit of
// length. Positions fall from one step to the next, and values rise.
pub type Ceiling { steps: List<Step> }
  claim @steps.size > 0 and every step in @steps { step.value >= 0 }

pub spec fn Ceiling.reaches(self, end: Int) -> Bool { @steps[0].position >= end }

// Positions are rounded up to one of about this many, so that a fine unit of length costs little
// more time than millimeters do. That can only raise the ceiling, so the search still finds the
// best plan.
const resolution = 8192

// Returns none if no part fits, or if one is so short that it would be lost in the rounding.
pub fn Ceiling.new(demands: [Demand], end: End) -> Ceiling? {
  proved require every demand in demands { demand.is_within(0, end) }
  claim never panics
  claim terminates
  claim if result is some(ceiling) { ceiling.reaches(end) }

  // The search limit doesn't cover this work, so it may only try each line once for each position.
  claim Demand.last_start.calls.size <= demands.size * (resolution + 1)

  first = try demands.filter_map(demand => demand.first_start(0)).min()
  grain = (end - first).ceil_div(resolution)
  if demands.any(demand => demand.span < grain) { return none }

  var steps: List<Step> = [Step { position: end.round_up(grain), value: 0 }]

  // For each demand, the first step that its part could go in front of, and add something.
  var bases = List.filled(demands.size, 0)
  loop {
    invariant every step in steps { step.is_within(end, grain) and step.position >= first }
    invariant steps[steps.size - 1].position + (steps.size - 1) * grain <= steps[0].position
    invariant Demand.last_start.calls.size <= demands.size * (steps.size - 1)
    decreases steps[steps.size - 1].position

    var next: Step? = none
    for index, demand in demands {
      invariant bases.size == demands.size and every base in bases { 0 <= base < steps.size }
      invariant Demand.last_start.calls.size <= demands.size * (steps.size - 1) + index
      invariant if next is some(found) {
        found.is_within(end, grain)
          and first <= found.position <= steps[steps.size - 1].position - grain
      }

      step = next_step(steps, demand, end, grain, edit bases[index]) else continue
      if next is some(found) and (found.position, found.value) >= (step.position, step.value) {
        continue
      }

      next = step
    }

    steps.push(next else break)
  }

  prove steps.size <= resolution + 1
  Ceiling { steps }
}

// Returns the step at the last position where the demand's part would raise the ceiling, and moves
// `base` on to the step that follows that part.
fn next_step(steps: [Step], demand: Demand, end: End, grain: Int, edit base: Int) -> Step? {
  proved require 0 <= base < steps.size and 0 < grain <= demand.span and demand.is_within(0, end)
  proved require every step in steps { step.is_within(end, grain) }
  claim 0 <= base < steps.size
  claim Demand.last_start.calls.size <= 1
  claim if result is some(step) {
    step.is_within(end, grain)
      and demand.starts[0].first <= step.position <= steps[steps.size - 1].position - grain
  }

  highest = steps[steps.size - 1]
  while steps[base].value + demand.value <= highest.value {
    decreases steps.size - base

    base += 1
  }

  latest = try demand.last_start(min(steps[base].position - demand.span, highest.position - grain))
  position = latest.round_up(grain)

  // A step is never raised later, so it has to count all the wood that the part could leave.
  soonest = demand.first_start(position - grain + 1) else panic("`latest` is such a start")
  while base + 1 < steps.size and steps[base + 1].position >= soonest + demand.span {
    decreases steps.size - base

    base += 1
  }

  Step { position, value: steps[base].value + demand.value }
}

// Returns the most that the wood from `position` on could be worth.
pub fn Ceiling.at(self, position: Int) -> Int {
  proved require @reaches(position)
  claim result >= 0

  @steps[@steps.partition_point(step => step.position >= position) - 1].value
}
