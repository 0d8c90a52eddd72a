// How far each line of the order has got.

import ./saw_setup { Saw }
import ./scan { Position, Start }
import ./wood { Part, Quantity, are_alike }

// A line of the order, and the first place where its next part could begin.
pub data Line { part: Part, remaining: Quantity, start: Start }

// Returns the first cut that the line's next part needs, once the wood before `front` is committed.
pub fn Line.first_cut(self, front: Position, saw: Saw) -> Int {
  if @start == front { @start + @part.length } else { @start - saw.blade_width }
}

// How many of this part are wanted, by all the lines that are alike.
pub spec fn wanted(lines: [Line], part: Part) -> Int {
  lines.sum(line => if are_alike(line.part, part) { line.remaining } else { 0 })
}
