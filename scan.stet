// What's been seen of a board so far, with its slices merged into graded stretches.

import ./demand { Starts, are_in_order }
import ./wood { Grade, Length, Part, Setting, Slice, forbids, grade_of, max_length, spoils }

// A distance from the board's leading end.
pub type Position = Int where 0 <= it <= max_position

// This only keeps sums inside an Int.
pub const max_position = 1 << 62

// Where a part could begin. A trim or a margin can put that beyond what's been scanned.
pub type Start = Int where 0 <= it <= max_position + max_length

// Neighboring slices that every part treats alike. It runs from `start` up to `end`.
pub data Stretch { start: Position, end: Position, grade: Grade, width: Int }

// A slice as the scanner gave it, and where it lies. Only the claims keep these.
pub data Seen { start: Int, end: Int, slice: Slice }

pub type Scan {
  // The widths that were ordered. A stretch's width is rounded down to one of them, since otherwise
  // a scanner's jitter would make a stretch of every slice.
  widths: List<Length>,
  // Stretches are kept until they're this far behind `front`, since a defect still counts after
  // it's been cut off.
  longest_margin: Setting,
  pub readonly stretches: List<Stretch> = [],
  pub readonly length: Position = 0,
  // The wood before this has been cut off.
  pub readonly front: Position = 0,
  pub readonly history: ProofOnly<List<Seen>> = proof_only([]),
}
  claim @front <= @length
  claim every stretch in @stretches {
    max(stretch.start, @front - @longest_margin) < stretch.end <= @length
  }
  claim every i in 0..@stretches.size {
    every j in 0..i { @stretches[j].end <= @stretches[i].start }
  }
  claim every seen in @history { seen.start < seen.end <= @length }
  // Merging never hides a defect, or makes wood seem wider than it is.
  claim every seen in @history {
    seen.end <= @front - @longest_margin or any stretch in @stretches { stretch.covers(seen) }
  }
  // Nor does it make good wood seem bad.
  claim every part: Part {
    every start: Int {
      if @widths.has(part.width) and has_room(@history, part, start) {
        fits(@stretches, part, start)
      }
    }
  }

spec fn Stretch.covers(self, seen: Seen) -> Bool {
  @start <= seen.start
    and seen.end <= @end
    and @grade == grade_of(seen.slice.defects)
    and @width <= seen.slice.width
}

// Whether the part would keep clear of every stretch that it doesn't accept, if it began at
// `start`.
spec fn fits(stretches: [Stretch], part: Part, start: Int) -> Bool {
  every stretch in stretches { not stretch.blocks(part, start) }
}

spec fn Stretch.blocks(self, part: Part, start: Int) -> Bool {
  margin = part.margin_from(@grade)
  not part.accepts(@grade, @width)
    and @start - margin < start + part.length
    and start < @end + margin
}

// Whether the stretches keep all that this part needs to know of the wood.
pub spec fn Scan.keeps_enough_for(self, part: Part) -> Bool {
  @widths.has(part.width) and part.margin <= @longest_margin
}

pub fn Scan.new(parts: [Part]) -> Scan {
  claim every part in parts { result.keeps_enough_for(part) }

  Scan {
    widths: parts.map(part => part.width),
    longest_margin: parts.map(part => part.margin).max() else 0,
  }
}

pub fn Scan.add(edit self, slice: Slice) {
  require slice.length > 0, slice.width >= 0, slice.length <= max_position - @length

  start = @length
  end = start + slice.length
  grade = grade_of(slice.defects)
  width = round_down(slice.width, @widths)

  if edit @stretches.last() is some(last)
      and last.end == start
      and last.grade == grade
      and last.width == width {
    last.end = end
  } else {
    @stretches.push(Stretch { start, end, grade, width })
  }

  @length = end
  @history = proof_only(@history + [Seen { start, end, slice }])
}

// Returns the largest of `widths` that isn't over `width`, or 0 if they all are.
fn round_down(width: Int, widths: [Length]) -> Int {
  require width >= 0
  claim result <= width
  claim every each in widths { (each <= result) == (each <= width) }

  var rounded = 0
  for each in widths {
    if each <= width { rounded = max(rounded, each) }
  }

  rounded
}

// Cuts off the wood before `position`, and forgets whatever no margin can reach.
pub fn Scan.cut_off(edit self, position: Position) {
  require @front <= position <= @length

  @stretches.retain(stretch => stretch.end > position - @longest_margin)
  @front = position
}

// Whether nothing that's been seen would spoil the part or its margins, if it began at `start`.
pub spec fn has_room(history: [Seen], part: Part, start: Int) -> Bool {
  every seen in history { not seen.rules_out(part, start) }
}

spec fn Seen.rules_out(self, part: Part, start: Int) -> Bool {
  end = start + part.length
  (@start < end and start < @end and spoils(@slice, part))
    or (@start < end + part.margin
      and start - part.margin < @end
      and forbids(part.grade, @slice.defects))
}

// Returns the first place that the part could begin, at `from` or after it, if the wood still to
// come is perfect.
pub fn Scan.earliest_start(self, part: Part, from: Start) -> Start {
  proved require @keeps_enough_for(part) and from >= @front
  claim from <= result <= max(from, @length + part.margin)
  claim has_room(@history, part, result)
  claim every sooner in from..result { not has_room(@history, part, sooner) }

  var start: Start = from
  for at, stretch in @stretches {
    invariant fits(@stretches[..at], part, start)

    if stretch.start >= start + part.length + part.margin { break }
    if not part.accepts(stretch.grade, stretch.width) { start = stretch.clear_start(part, start) }
  }

  start
}

// Returns the first place, at `from` or after it, where the part and any margin keep clear of this
// stretch.
pub fn Stretch.clear_start(self, part: Part, from: Start) -> Start {
  margin = part.margin_from(@grade)
  if @start < from + part.length + margin { max(from, @end + margin) } else { from }
}

// Returns every place that the part could begin, if it has to lie between `from` and `end`.
pub fn Scan.starts(self, part: Part, from: Start, end: Int) -> List<Starts> {
  proved require @keeps_enough_for(part) and from >= @front and -max_length <= end <= @length
  claim are_in_order(result)
  claim every starts in result { from <= starts.first <= starts.last <= end - part.length }
  claim every starts in result {
    every start in starts.first..=starts.last { has_room(@history, part, start) }
  }

  claim every start in from..=end - part.length {
    if has_room(@history, part, start) {
      any starts in result { starts.has(start) }
    }
  }

  var found = List<Starts>(), first = from
  for at, stretch in @stretches {
    invariant every passed in @stretches[..at] {
      passed.end + part.margin_from(passed.grade) <= first
        or part.accepts(passed.grade, passed.width)
    }

    invariant first >= from and are_in_order(found)
    invariant every starts in found {
      from <= starts.first and starts.last < first and starts.last <= end - part.length
    }

    invariant every starts in found {
      every coming in @stretches[at..] { starts.last + part.length <= coming.start }
    }

    invariant every start: Int {
      if is_among(start, found) { fits(@stretches[..at], part, start) }
    }

    invariant every start in from..first {
      if start <= end - part.length and fits(@stretches, part, start) { is_among(start, found) }
    }

    if part.accepts(stretch.grade, stretch.width) { continue }

    margin = part.margin_from(stretch.grade)
    last = min(stretch.start - margin, end) - part.length
    if first <= last {
      found.push(Starts { first, last })
    } else if margin > 0 {
      // A defect's margin can reach back past narrow wood, which has none.
      drop_after(edit found, last)
    }

    first = max(first, stretch.end + margin)
  }

  if first <= end - part.length { found.push(Starts { first, last: end - part.length }) }

  found
}

spec fn is_among(start: Int, found: [Starts]) -> Bool {
  any starts in found { starts.has(start) }
}

// Removes every position that's after `last`.
fn drop_after(edit found: List<Starts>, last: Int) {
  proved require are_in_order(found)
  claim are_in_order(found) and found.size <= old found.size
  claim every at, starts in found {
    starts.first == (old found)[at].first and starts.last == min((old found)[at].last, last)
  }

  claim every start: Int {
    is_among(start, found) == (start <= last and is_among(start, old found))
  }

  found.truncate(found.partition_point(starts => starts.first <= last))
  if found.pop() is some(starts) {
    found.push(Starts { ..starts, last: min(starts.last, last) })
  }
}
