// The lemmas that show alike lines are cut in turn. Nothing here runs.

part of cutter

proof fn turns_join(first: [Piece], between: [Line], second: [Piece], after: [Line]) {
  require are_in_turn(first, between) and are_in_turn(second, after)
  require counts_down(between, second, after)
  claim are_in_turn(first + second, after)
}

pub proof fn additions_join(first: Cutter, second: Cutter, third: Cutter) {
  about second.has_only_added_to(first), third.has_only_added_to(second)

  require second.has_only_added_to(first) and third.has_only_added_to(second)

  claim third.has_only_added_to(first)

  earlier = second.pieces[first.pieces.size..]
  later = third.pieces[second.pieces.size..]
  prove third.pieces[first.pieces.size..] == earlier + later
  turns_join(earlier, second.lines, later, third.lines)
}
