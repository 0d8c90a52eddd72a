// Stands between the cutter and the search. It says what can be cut from the wood that's been seen,
// and has the cutter follow the plan that comes back.

part proofs/planner

import ./cutter { Cutter }
import ./demand { Demand }
import ./line { Line, wanted }
import ./placing { Placing, uses }
import ./scan { has_room }
import ./search { best_plan }
import ./wood { Part, are_alike }

// Plans the wood that's been seen and isn't committed yet.
pub fn plan(cutter: Cutter, search_limit: Size, edit hurried_plans: Int) -> List<Placing> {
  proved require cutter.is_on_time()

  // **No needless search.** The board is moving, and the answer would make no difference.
  proved require cutter.has_ended or not cutter.is_chop_certain()
  claim can_follow(cutter, result)
  claim if cutter.is_for_rack { result.is_empty() }
  claim if any index in 0..cutter.lines.size { cutter.can_cut(index) } { not result.is_empty() }
  claim before best_plan(_, _, _, limit) { limit == search_limit }

  blade_width = cutter.saw.blade_width

  // A board may be shorter than its trim.
  end = max(cutter.usable_end(0) + blade_width, 0)
  var demands = List<Demand>()
  for index, line in cutter.lines {
    invariant every demand in demands { demand.line < index and is_true_to(cutter, demand) }
    invariant demands.is_empty() == every earlier in 0..index { not cutter.can_cut(earlier) }

    if not cutter.can_cut(index) { continue }

    demands.push(Demand {
      line: index,
      span: line.part.length + blade_width,
      value: line.part.value,
      quantity: line.remaining,
      starts: cutter.scan.starts(line.part, line.start, cutter.usable_end(line.part.margin)),
    })
  }

  best = best_plan(demands, cutter.scan.front, end, search_limit)
  if best.is_hurried { hurried_plans = hurried_plans.saturating_add(1) }
  best.parts
}

// Commits every part of a plan.
pub fn cut_all(edit cutter: Cutter, parts: [Placing]) {
  spec lines = old cutter.lines

  proved require cutter.is_on_time() and can_follow(cutter, parts)
  proved require parts.is_empty() or not cutter.is_for_rack
  claim cutter.has_only_added_to(old cutter)
  claim cutter.pieces == old cutter.pieces or not parts.is_empty()

  // A part may go to an alike line, but none is dropped, so the plan loses none of its value.
  claim every part: Part {
    wanted(cutter.lines, part) == wanted(lines, part) - planned(parts, lines, part)
  }

  for at, placing in parts {
    invariant has_followed(cutter, old cutter, parts, at)

    proof next_can_be_cut(cutter, old cutter, parts, at)
    cutter.cut(placing.line)
  }
}

// How many of the parts are for lines that are alike to this part's.
pub spec fn planned(parts: [Placing], lines: [Line], part: Part) -> Int {
  parts.count(placing => lines.get(placing.line) is some(line) and are_alike(line.part, part))
}

// Whether the demand is true to its line of the order, and has somewhere to go.
spec fn is_true_to(cutter: Cutter, demand: Demand) -> Bool {
  line = cutter.lines.get(demand.line) else return false
  demand.is_wanted()
    and demand.span == line.part.length + cutter.saw.blade_width
    and demand.quantity == line.remaining
    and every start: Int {
      if demand.can_start_at(start) {
        line.start <= start <= cutter.usable_end(line.part.margin) - line.part.length
          and has_room(cutter.scan.history, line.part, start)
      }
    }
}

// Whether each part has room where it's placed, after the one before it, and is still wanted by
// then.
pub spec fn can_follow(cutter: Cutter, parts: [Placing]) -> Bool {
  every at, placing in parts {
    cutter.lines.get(placing.line) is some(line)
      and line.start <= placing.start <= cutter.usable_end(line.part.margin) - line.part.length
      and has_room(cutter.scan.history, line.part, placing.start)
      and placing.end == placing.start + line.part.length + cutter.saw.blade_width
      and (at == 0 or parts[at - 1].end <= placing.start)
      and uses(parts[..at], placing.line) < line.remaining
  }
}
