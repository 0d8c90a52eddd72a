// Knows when a cut can't wait any longer. A push goes through these stages:
//
// 1. Before it, the cutter `is_ready`. Nothing is due, unless a part has just been put back.
// 2. With the new slice, a part or a chop may have fallen due. If nothing `is_due`, the push ends.
// 3. A part that was put back may have missed its first cut already. After `skip_missed` none has,
//    so the cutter `is_on_time`, as it has to be to plan or to cut.
// 4. What's due is committed. That `needs_plan`, unless it's all chops that every plan would make.
//    The claims call such a chop certain (`is_chop_certain`), and say that it's never planned.
// 5. Once nothing is due, the cutter is ready again.

part of cutter

// Whether another slice can be taken. Nothing is due, except perhaps a part that was put back.
pub spec fn Cutter.is_ready(self) -> Bool {
  not @is_chop_due() and (@has_put_back or not @is_part_due())
}

// Returns whether something has to be committed before the next slice.
pub fn Cutter.is_due(self) -> Bool { @is_part_due() or @is_chop_due() }

// Returns whether a part has to be chosen now, because after one more slice it might be too late
// for the first cut of one that's wanted.
fn Cutter.is_part_due(self) -> Bool {
  deadline = @deadline()

  // No first cut can be this soon, so most pushes needn't look at the lines.
  if deadline <= @scan.front - @saw.blade_width or @is_for_rack { return false }

  @lines.any(line => line.remaining > 0 and line.first_cut(@scan.front, @saw) < deadline)
}

// Returns whether waste has to be chopped now, because after one more slice it might be too late.
fn Cutter.is_chop_due(self) -> Bool { @needs_chop(@deadline()) }

// One more slice could carry any place before this past the saw.
fn Cutter.deadline(self) -> Int { @scan.length + @saw.longest_slice - @saw.distance }

// Returns whether waste from what's committed up to `end` would have to be chopped.
fn Cutter.needs_chop(self, end: Int) -> Bool {
  @saw.longest_waste > 0
    and @scan.front + @saw.longest_waste < end
    and not @is_for_rack
    and not @is_filled()
}

// Moves each wanted part whose first cut has passed the saw to the first place that's still in
// time.
pub fn Cutter.skip_missed(edit self) {
  claim @is_on_time() and counts_down(old @lines, [], @lines)

  passed = @scan.length - @saw.distance
  for edit line in @lines {
    if line.remaining > 0 and line.first_cut(@scan.front, @saw) < passed {
      line.start = @scan.earliest_start(line.part, passed + @saw.blade_width)
    }
  }
}

// Whether no part that's wanted has missed its first cut.
pub spec fn Cutter.is_on_time(self) -> Bool {
  every line in @lines {
    line.remaining == 0 or not @is_too_late(line.part, line.start)
  }
}

// Whether the first cut that the part would need, if it began at `start`, has passed the saw.
spec fn Cutter.is_too_late(self, part: Part, start: Int) -> Bool {
  first_cut = if start == @scan.front { start + part.length } else { start - @saw.blade_width }
  first_cut < @scan.length - @saw.distance
}

// Returns whether a plan could change what's due, because a wanted part could begin in that wood or
// just after its last cut. If not, it's all chops that every plan would make.
pub fn Cutter.needs_plan(self) -> Bool {
  @lines.any(line => line.remaining > 0 and line.start - @saw.blade_width < @deadline())
}

// Whether the next thing due is a chop that every plan would make, because no wanted part could
// begin until after it.
pub spec fn Cutter.is_chop_certain(self) -> Bool {
  after_chop = @scan.front + @saw.longest_waste + @saw.blade_width
  @is_chop_due() and not @is_part_due() and every line in @lines {
    line.remaining == 0 or every start in @saw.usable_start(@scan.front)..after_chop {
      not has_room(@scan.history, line.part, start) or @is_too_late(line.part, start)
    }
  }
}
