// What's been seen of a board so far, with its slices merged into graded stretches.

import ./demand { Starts, are_in_order }
import ./wood { Grade, Length, Part, Slice, grade_of, max_length, spoils }

// A distance from the board's leading end.
pub type Position = Int where 0 <= it <= max_position

// This only keeps sums inside an Int.
pub const max_position = 1 << 62

// Neighboring slices that every part treats alike. It runs from `start` up to `end`.
pub data Stretch { start: Position, end: Position, grade: Grade, width: Int }

// A slice as the scanner gave it, and where it lies. Only the claims keep these.
pub data Seen { start: Int, end: Int, slice: Slice }

pub type Scan {
  // The widths that were ordered. A stretch's width is rounded down to one of them, since otherwise
  // a scanner's jitter would make a stretch of every slice.
  widths: List<Length>,
  pub readonly stretches: List<Stretch> = [],
  pub readonly length: Position = 0,
  // The wood before this has been cut off.
  pub readonly front: Position = 0,
  pub readonly history: ProofOnly<List<Seen>> = proof_only([]),
}
  claim @front <= @length
  claim every stretch in @stretches { max(stretch.start, @front) < stretch.end <= @length }
  claim every i in 0..@stretches.size {
    every j in 0..i { @stretches[j].end <= @stretches[i].start }
  }
  claim every seen in @history { seen.start < seen.end <= @length }
  // Merging never hides a defect, or makes wood seem wider than it is.
  claim every seen in @history {
    seen.end <= @front or any stretch in @stretches { stretch.covers(seen) }
  }
  // Nor does it make good wood seem bad.
  claim every part: Part {
    every start: Int {
      if @widths.has(part.width) and has_room(@history, part, start) {
        fits(@stretches, part, start)
      }
    }
  }

spec fn Stretch.covers(self, seen: Seen) -> Bool {
  @start <= seen.start
    and seen.end <= @end
    and @grade == grade_of(seen.slice.defects)
    and @width <= seen.slice.width
}

// Whether the part accepts every stretch that it would overlap if it began at `start`.
spec fn fits(stretches: [Stretch], part: Part, start: Int) -> Bool {
  every stretch in stretches {
    if stretch.start < start + part.length and start < stretch.end {
      part.accepts(stretch.grade, stretch.width)
    }
  }
}

// Whether the stretches keep all that this part needs to know of the wood's width.
pub spec fn Scan.is_for(self, part: Part) -> Bool { @widths.has(part.width) }

pub fn Scan.new(parts: [Part]) -> Scan {
  claim every part in parts { result.is_for(part) }

  Scan { widths: parts.map(part => part.width) }
}

pub fn Scan.add(edit self, slice: Slice) {
  require slice.length > 0, slice.width >= 0, slice.length <= max_position - @length

  start = @length
  end = start + slice.length
  grade = grade_of(slice.defects)
  width = round_down(slice.width, @widths)

  if edit @stretches.last() is some(last)
      and last.end == start
      and last.grade == grade
      and last.width == width {
    last.end = end
  } else {
    @stretches.push(Stretch { start, end, grade, width })
  }

  @length = end
  @history = proof_only(@history + [Seen { start, end, slice }])
}

// Returns the largest of `widths` that isn't over `width`, or 0 if they all are.
fn round_down(width: Int, widths: [Length]) -> Int {
  require width >= 0
  claim result <= width
  claim every each in widths { (each <= result) == (each <= width) }

  var rounded = 0
  for each in widths {
    if each <= width { rounded = max(rounded, each) }
  }

  rounded
}

// Forgets the wood before `position`.
pub fn Scan.cut_off(edit self, position: Position) {
  require @front <= position <= @length

  @stretches.retain(stretch => stretch.end > position)
  @front = position
}

// Whether nothing that's been seen would spoil the part if it began at `start`.
pub spec fn has_room(history: [Seen], part: Part, start: Int) -> Bool {
  every seen in history {
    if seen.start < start + part.length and start < seen.end { not spoils(seen.slice, part) }
  }
}

// Returns the first place that the part could begin, at `from` or after it, if the wood still to
// come is perfect.
pub fn Scan.earliest_start(self, part: Part, from: Position) -> Position {
  proved require from >= @front
  claim from <= result <= max(from, @length)
  claim has_room(@history, part, result)
  claim if @is_for(part) {
    every sooner in from..result { not has_room(@history, part, sooner) }
  }

  var start: Position = from
  for stretch in @stretches {
    if stretch.start >= start + part.length { break }
    if not part.accepts(stretch.grade, stretch.width) { start = max(start, stretch.end) }
  }

  start
}

// Returns every place that the part could begin, if it has to lie between `from` and `end`.
pub fn Scan.starts(self, part: Part, from: Position, end: Int) -> List<Starts> {
  proved require from >= @front and -max_length <= end <= @length
  claim are_in_order(result)
  claim every starts in result { from <= starts.first <= starts.last <= end - part.length }
  claim every starts in result {
    every start in starts.first..=starts.last { has_room(@history, part, start) }
  }

  claim every start in from..=end - part.length {
    if @is_for(part) and has_room(@history, part, start) {
      any starts in result { starts.has(start) }
    }
  }

  var found = List<Starts>(), first = from
  for at, stretch in @stretches {
    invariant every passed in @stretches[..at] {
      passed.end <= first or part.accepts(passed.grade, passed.width)
    }

    if part.accepts(stretch.grade, stretch.width) { continue }

    last = min(stretch.start, end) - part.length
    if first <= last { found.push(Starts { first, last }) }
    first = max(first, stretch.end)
  }

  if first <= end - part.length { found.push(Starts { first, last: end - part.length }) }

  found
}
