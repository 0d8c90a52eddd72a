// Runs the library beside a slow model of the rules, which looks at a board one unit at a time. It
// shares none of the library's code.

import ./jobs { Job, Mix, random_job }
import ./piece { Piece }
import ./saw_setup { Saw }
import ./sawyer { Chooser }
import ./wood { Defects, Grade, Part, Slice }

type Model {
  saw: Saw,
  order: List<Part>,
  // How many of each line are wanted from this board.
  left: List<Int>,
  // The slice that each unit of the board was in.
  units: List<Slice> = [],
  // Where the next piece has to begin.
  front: Int = 0,
  has_ended: Bool = false,
  // How many of each line were put back during this board, and wait for the next.
  waiting: List<Int>,
  hurried_plans: Int = 0,
}

table allows(grade: Grade, defects: Defects) -> Bool {
  :clear  | _ => defects == Defects {}
  :sound  | _ => not (defects.large_knot or defects.split or defects.rot)
  :rustic | _ => not (defects.split or defects.rot)
  :reject | _ => false
}

// Returns those of the units from `start` up to `end` that have been scanned.
fn Model.seen(self, start: Int, end: Int) -> [Slice] {
  @units[start.clamp(0, @units.size)..end.clamp(0, @units.size)]
}

// Returns whether the part could begin at `start`, if the wood that's still to come is perfect.
fn Model.suits(self, part: Part, start: Int) -> Bool {
  end = start + part.length
  start >= @saw.end_trim
    and @seen(start, end).all(unit => unit.width >= part.width)
    and @seen(start - part.margin, end + part.margin).all(unit => allows(part.grade, unit.defects))
}

fn Model.fits(self, part: Part, start: Int) -> Bool {
  beyond = @units.size - start - part.length
  beyond >= @saw.end_trim
    and (@has_ended or beyond >= max(@saw.blade_width, part.margin))
    and @suits(part, start)
}

// Returns the first cut that the part would need, if it came next and began at `start`.
fn Model.first_cut(self, part: Part, start: Int) -> Int {
  if start == @front { start + part.length } else { start - @saw.blade_width }
}

fn Model.is_too_late(self, part: Part, start: Int) -> Bool {
  @units.size - @first_cut(part, start) > @saw.distance
}

// The values that have been worked out, by where the wood starts and what's left of the order.
type Known = Map<(Int, List<Int>), Int>

// Returns the most that the wood from `start` on could be worth. Each unit is either wasted
// or begins a part.
fn Model.most_value(self, start: Int, left: [Int], edit known: Known) -> Int {
  if start >= @units.size { return 0 }
  key = (start, copy left)
  if known.get(key) is some(value) { return value }

  var most = @most_value(start + 1, left, edit known)
  for index in 0..@order.size {
    most = max(most, @most_beginning_with(index, start, left, edit known) else 0)
  }

  known[key] = most
  most
}

// Returns none if the part isn't wanted, or can't begin right at `start`.
fn Model.most_beginning_with(self, index: Int, start: Int, left: [Int], edit known: Known) -> Int? {
  part = @order[index]
  if left[index] == 0 or not @fits(part, start) or @is_too_late(part, start) { return none }

  var fewer = copy left
  fewer[index] -= 1
  part.value + @most_value(start + part.length + @saw.blade_width, fewer, edit known)
}

// Returns what the simple plan is worth. It takes the lines by value, highest first and equal ones
// as they're listed, and puts each wanted part at the first place that's still free for it.
fn Model.simple_value(self) -> Int {
  // The units that a part, or the blade just after it, has taken.
  var is_taken = List.filled(@units.size + @saw.blade_width, false), total = 0
  for index in List.filled_by(@order.size, index => index).sorted_by(each => -@order[each].value) {
    part = @order[index]
    var left = @left[index]
    for start in @front..@units.size {
      if left == 0 or not @fits(part, start) or @is_too_late(part, start) { continue }

      end = start + part.length + @saw.blade_width
      if is_taken[start..end].has(true) { continue }
      for edit unit in is_taken[start..end] { unit = true }
      left -= 1
      total += part.value
    }
  }

  total
}

// Returns the order line and the start of the part that a plan has to begin with, by the rule for
// ties.
fn Model.first_part(self, edit known: Known) -> (Int, Int)? {
  most = @most_value(@front, @left, edit known)
  for start in @front..@units.size {
    var chosen: Int? = none
    for index in 0..@order.size {
      if @most_beginning_with(index, start, @left, edit known) != most { continue }
      if chosen is some(other) and @value_per_unit(index) <= @value_per_unit(other) { continue }
      chosen = index
    }

    if chosen is some(index) { return (index, start) }
  }

  none
}

fn Model.value_per_unit(self, index: Int) -> F64 {
  F64(@order[index].value) / F64(@order[index].length + @saw.blade_width)
}

// Returns whether one more slice could take the first cut of a wanted part past the saw. The wood
// that's still to come might be perfect.
fn Model.is_part_due(self) -> Bool {
  for index, part in @order {
    if @left[index] == 0 { continue }

    var start = @front
    while not @suits(part, start) or @is_too_late(part, start) { start += 1 }
    if @first_cut(part, start) < @units.size + @saw.longest_slice - @saw.distance { return true }
  }

  false
}

// Returns whether an earlier line, which differs in nothing but quantity, still wants a part.
fn Model.is_out_of_turn(self, index: Int) -> Bool {
  for earlier, part in @order[..index] {
    if @left[earlier] > 0 and Part { ..@order[index], quantity: part.quantity } == part {
      return true
    }
  }

  false
}

fn Model.is_chopping(self) -> Bool { @saw.longest_waste > 0 and @left.any(left => left > 0) }

fn Model.is_due(self) -> Bool {
  behind_scanner = @units.size - (@front + @saw.longest_waste)
  @is_part_due() or (@is_chopping() and behind_scanner + @saw.longest_slice > @saw.distance)
}

// Returns whether a wanted part could begin before `end`, if the wood that's to come is perfect.
fn Model.could_begin_before(self, end: Int) -> Bool {
  for index, part in @order {
    for start in @front..end {
      if @left[index] > 0 and @suits(part, start) and not @is_too_late(part, start) { return true }
    }
  }

  false
}

// Checks the pieces that one call committed.
fn Model.commit(edit self, pieces: [Piece], has_ended: Bool, hurried_plans: Int) {
  @has_ended = has_ended
  is_hurried = hurried_plans > @hurried_plans
  @hurried_plans = hurried_plans

  // Chops that every plan would make never count as a hurried plan.
  if is_hurried and next_part(pieces) is none {
    expect @could_begin_before(@front + pieces.size * (@saw.longest_waste + @saw.blade_width))
  }

  var known: Known = Map()
  var possible = if pieces.is_empty() { 0 } else { @most_value(@front, @left, edit known) }
  var begins_plan = true

  // What the rest of the current plan has to be worth, for it to match the simple plan.
  var owed = if pieces.is_empty() { 0 } else { @simple_value() }
  for at, piece in pieces {
    is_before_part = pieces.get(at + 1) is some(next) and next.kind is :part(_)
    is_chop = piece.kind is :waste and piece.cut is not none and not is_before_part
    may_chop_alone = begins_plan and not has_ended and not @is_part_due()
    is_lone_chop = is_chop and may_chop_alone
    if begins_plan and not is_hurried {
      first = @first_part(edit known)
      is_near =
        first is some((_, start)) and start - @saw.blade_width - @front <= @saw.longest_waste
      expect is_lone_chop == (may_chop_alone and not is_near)
      expect is_lone_chop or next_part(pieces[at..]) == first
    }

    if begins_plan and not has_ended { expect @is_due() }

    // A push plans again after each part or lone chop, and a board's end has one plan for all
    // that's left.
    begins_plan = is_lone_chop or (not has_ended and piece.kind is :part(_))

    // Waste is chopped just where it has to be.
    if is_chop { expect @is_chopping() and piece.length == @saw.longest_waste }
    if piece.kind is :waste and @is_chopping() { expect piece.length <= @saw.longest_waste }

    // Even a hurried plan leaves no room for a part at the end.
    if not is_lone_chop and next_part(pieces[at..]) is none {
      expect has_ended and @most_value(@front, @left, edit known) == 0
    }

    expect piece.start == @front
    @front += piece.length
    if piece.cut is some(cut) {
      expect cut.at >= @units.size - @saw.distance
      expect cut.kerf == min(cut.at + @saw.blade_width, @units.size) - max(cut.at, piece.start)
      expect cut.kerf > 0 and max(cut.at, piece.start) == @front
      @front += cut.kerf
    } else {
      expect has_ended and at == pieces.size - 1
    }

    if piece.kind is :part(index) {
      part = @order[index]
      expect piece.length == part.length and @fits(part, piece.start) and @left[index] > 0
      expect not @is_out_of_turn(index)
      @left[index] -= 1
      possible -= part.value
      owed -= part.value
    }

    // Whatever the limit, what's been committed leaves room for that. A push only shows a plan's
    // first part, but a board's end shows it all.
    if is_hurried { expect @most_value(@front, @left, edit known) >= owed }
    if piece.kind is :part(_) and not has_ended { owed = @simple_value() }
  }

  if has_ended { expect owed <= 0 }

  expect has_ended or not @is_due()

  // What was committed has cost none of the value that could be seen, unless the library said so.
  if not pieces.is_empty() and not is_hurried {
    expect possible == @most_value(@front, @left, edit known)
  }
}

// Puts a part back in both the chooser and the model, and checks the answer.
fn Model.put_back(edit self, edit chooser: Chooser, index: Int) {
  if index < 0 or index >= @order.size {
    expect chooser.put_back(index) fails :no_such_line
  } else if @left[index] + @waiting[index] == @order[index].quantity {
    expect chooser.put_back(index) fails :nothing_to_put_back
  } else {
    chooser.put_back(index)
    must_wait = not @units.is_empty() and @left.all(left => left == 0)
    if must_wait { @waiting[index] += 1 } else { @left[index] += 1 }
  }

  @check_counts(chooser)
}

fn Model.check_counts(self, chooser: Chooser) {
  for index, left in @left { expect chooser.remaining(index) == left + @waiting[index] }
  expect chooser.is_filled() == (@left.sum() + @waiting.sum() == 0)
}

fn Model.next_board(edit self) {
  @units.clear()
  @front = 0
  for index, edit left in @left { left += replace(edit @waiting[index], 0) }
}

// Returns the order line and the start of the first part among the pieces.
fn next_part(pieces: [Piece]) -> (Int, Int)? {
  for piece in pieces {
    if piece.kind is :part(index) { return (index, piece.start) }
  }

  none
}

// Makes the job's calls on both a chooser and the model, and returns how many plans were hurried.
fn run(job: Job, search_limit: Size) -> Int {
  var chooser = Chooser.new(job.saw, job.order, search_limit)
  var model = Model {
    saw: job.saw,
    order: job.order,
    left: job.order.map(part => part.quantity),
    waiting: job.order.map(_ => 0),
  }

  for call in job.calls {
    match call {
      :push(slice) => {
        model.units.grow_by(slice.length, slice)
        pieces = chooser.push(slice)
        model.commit(pieces, false, chooser.hurried_plans())
      }
      :finish => {
        rest = chooser.finish()
        model.commit(rest, true, chooser.hurried_plans())
        expect model.front == model.units.size
        model.check_counts(chooser)
        model.next_board()
      }
      :put_back(index) => model.put_back(edit chooser, index)
    }
  }

  chooser.hurried_plans()
}

// The highest search limit that a caller can give. No search of these jobs reaches it.
const highest_limit = 1 << 56

test "each commitment keeps the rules, and begins a most valuable plan" (seed: u64) {
  mix = Mix { has_settings: each(false, true), has_put_backs: each(false, true) }
  expect run(random_job(seed, mix), highest_limit) == 0
}

test "a search that's cut short keeps the rules, and says when it may have lost value" (seed: u64) {
  mix = Mix { has_settings: each(false, true), has_put_backs: each(false, true) }
  _ = run(random_job(seed, mix), search_limit: each(0, 30))
}

// A tie that the search could get wrong comes up in only a few jobs in a thousand, so these are
// many, and always the same.
test "3,000 jobs all break their ties by the rule" {
  expect run(random_job(u64(each(0..3000)), Mix {}), highest_limit) == 0
}

test "3,000 jobs keep the rules with the settings mixed" {
  expect run(random_job(u64(each(0..3000)), Mix { has_settings: true }), highest_limit) == 0
}

test "3,000 jobs keep the rules while parts are put back" {
  seed = u64(each(0..3000))
  mix = Mix { has_settings: seed % 2 == 1, has_put_backs: true }
  expect run(random_job(seed, mix), highest_limit) == 0
}

// Few plans of such small jobs are hurried, and fewer still are poor, so these too are many.
test "3,000 jobs in a hurry all do as well as the simple plan" {
  seed = u64(each(0..3000))
  mix = Mix { has_settings: seed % 2 == 1, has_put_backs: seed % 3 == 0 }
  _ = run(random_job(seed, mix), search_limit: 0)
}

test "1,000 jobs with alike lines cut them in turn, in a hurry or not" {
  seed = u64(each(0..1000))
  mix = Mix { has_settings: seed % 2 == 1, has_put_backs: seed % 3 > 0, twins: 2 }
  search_limit = each(highest_limit, 0)
  hurried_plans = run(random_job(seed, mix), search_limit)
  if search_limit == highest_limit { expect hurried_plans == 0 }
}
