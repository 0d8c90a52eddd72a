// The lemmas that show alike lines are cut in turn, and counted down. Nothing here runs.

part of cutter

proof fn turns_join(first: [Piece], between: [Line], second: [Piece], after: [Line]) {
  require are_in_turn(first, between) and are_in_turn(second, after)
  require counts_down(between, second, after)
  claim are_in_turn(first + second, after)
}

pub proof fn additions_join(first: Cutter, second: Cutter, third: Cutter) {
  about second.has_only_added_to(first), third.has_only_added_to(second)

  require second.has_only_added_to(first) and third.has_only_added_to(second)

  claim third.has_only_added_to(first)

  earlier = second.pieces[first.pieces.size..]
  later = third.pieces[second.pieces.size..]
  prove third.pieces[first.pieces.size..] == earlier + later
  turns_join(earlier, second.lines, later, third.lines)
}

proof fn alike_start_together(cutter: Cutter, index: Int) {
  spec chosen = cutter.lines[index]

  require 0 <= index < cutter.lines.size and chosen.remaining > 0 and cutter.is_on_time()

  claim every line in cutter.lines {
    if line.remaining > 0 and are_alike(line.part, chosen.part) { line.start == chosen.start }
  }

  prove every line in cutter.lines {
    if are_alike(line.part, chosen.part) {
      has_room(cutter.scan.history, line.part, chosen.start)
        and has_room(cutter.scan.history, chosen.part, line.start)
    }
  }
}

proof fn one_less_wanted(before: [Line], after: [Line], index: Int) {
  require 0 <= index < before.size and after.size == before.size
  require every at, line in after {
    line.part == before[at].part and line.remaining == before[at].remaining - Int(at == index)
  }

  claim every part: Part {
    wanted(after, part) == wanted(before, part) - Int(are_alike(before[index].part, part))
  }
}
