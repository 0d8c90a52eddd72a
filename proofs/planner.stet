// The lemmas that show each part of a plan has an alike line to go to. Nothing here runs.

part of planner

proof fn alike_has_room(history: [Seen], a: Part, b: Part, start: Int) {
  require are_alike(a, b) and has_room(history, a, start)
  claim has_room(history, b, start)
}

proof fn one_less_wanted(before: [Line], after: [Line], index: Int) {
  require 0 <= index < before.size and after.size == before.size
  require every at, line in after {
    line.part == before[at].part and line.remaining == before[at].remaining - Int(at == index)
  }

  claim every part: Part {
    wanted(after, part) == wanted(before, part) - Int(are_alike(before[index].part, part))
  }
}

proof fn plan_is_wanted(cutter: Cutter, parts: [Placing], at: Int) {
  spec part = cutter.lines[parts[at].line].part

  require 0 <= at < parts.size and can_follow(cutter, parts)

  claim planned(parts[..at], cutter.lines, part) < wanted(cutter.lines, part)

  prove every count in 0..=parts.size {
    every index, line in cutter.lines { uses(parts[..count], index) <= line.remaining }
  }

  lines_add_up(parts[..at + 1], cutter.lines, part)
}

proof fn lines_add_up(parts: [Placing], lines: [Line], part: Part) {
  require every index, line in lines { uses(parts, index) <= line.remaining }
  claim planned(parts, lines, part) <= wanted(lines, part)

  if lines.size > 0 {
    last = lines.size - 1
    lines_add_up(parts, lines[..last], part)
  }
}
