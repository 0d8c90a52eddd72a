// The lemmas that show each part of a plan has an alike line to go to. Nothing here runs.

part of planner

// Whether `cutter` is `first` with the plan's parts before `at` cut, and no later one's wood used.
spec fn has_followed(cutter: Cutter, first: Cutter, parts: [Placing], at: Int) -> Bool {
  0 <= at <= parts.size
    and cutter.has_only_added_to(first)
    and (at == parts.size or cutter.scan.front <= parts[at].start)
    and every part: Part {
      wanted(cutter.lines, part)
        == wanted(first.lines, part) - planned(parts[..at], first.lines, part)
    }
}

proof fn next_can_be_cut(cutter: Cutter, first: Cutter, parts: [Placing], at: Int) {
  spec part = first.lines[parts[at].line].part

  require 0 <= at < parts.size
    and can_follow(first, parts)
    and has_followed(cutter, first, parts, at)
  require first.is_on_time() and not first.is_for_rack

  claim any index, line in cutter.lines {
    are_alike(line.part, part) and cutter.can_cut(index) and line.start <= parts[at].start
  }

  plan_is_wanted(first, parts, at)
  prove any line in cutter.lines { line.remaining > 0 and are_alike(line.part, part) }
  prove every line in cutter.lines {
    if are_alike(line.part, part) { has_room(cutter.scan.history, line.part, parts[at].start) }
  }

  prove every line in cutter.lines {
    if line.remaining > 0 and are_alike(line.part, part) { line.start <= parts[at].start }
  }
}

proof fn plan_is_wanted(cutter: Cutter, parts: [Placing], at: Int) {
  spec part = cutter.lines[parts[at].line].part

  require 0 <= at < parts.size and can_follow(cutter, parts)

  claim planned(parts[..at], cutter.lines, part) < wanted(cutter.lines, part)

  prove every count in 0..=parts.size {
    every index, line in cutter.lines { uses(parts[..count], index) <= line.remaining }
  }

  lines_add_up(parts[..at + 1], cutter.lines, part)
}

proof fn lines_add_up(parts: [Placing], lines: [Line], part: Part) {
  require every index, line in lines { uses(parts, index) <= line.remaining }
  claim planned(parts, lines, part) <= wanted(lines, part)

  if lines.size > 0 {
    last = lines.size - 1
    lines_add_up(parts, lines[..last], part)
  }
}
