// Runs the library beside a slow model of the rules, which looks at a board one unit at a time. It
// shares none of the library's code. Each rule has its own check, so the name of the function that
// a test fails in says which was broken.

import ./jobs { Job, Mix, random_job }
import ./piece { Piece }
import ./saw_setup { Saw }
import ./sawyer { Chooser }
import ./wood { Defects, Grade, Part, Slice }

// ---- The model ----

type Model {
  saw: Saw,
  order: List<Part>,
  // How many of each line are wanted from this board.
  left: List<Int>,
  // The slice that each unit of the board was in.
  units: List<Slice> = [],
  // Where the next piece has to begin.
  front: Int = 0,
  has_ended: Bool = false,
  // How many of each line were put back during this board, and wait for the next.
  waiting: List<Int>,
}

table allows(grade: Grade, defects: Defects) -> Bool {
  :clear  | _ => defects == Defects {}
  :sound  | _ => not (defects.large_knot or defects.split or defects.rot)
  :rustic | _ => not (defects.split or defects.rot)
  :reject | _ => false
}

// Returns those of the units from `start` up to `end` that have been scanned.
fn Model.seen(self, start: Int, end: Int) -> [Slice] {
  @units[start.clamp(0, @units.size)..end.clamp(0, @units.size)]
}

// Returns whether the part could begin at `start`, if the wood that's still to come is perfect.
fn Model.suits(self, part: Part, start: Int) -> Bool {
  end = start + part.length
  start >= @saw.end_trim
    and @seen(start, end).all(unit => unit.width >= part.width)
    and @seen(start - part.margin, end + part.margin).all(unit => allows(part.grade, unit.defects))
}

fn Model.fits(self, part: Part, start: Int) -> Bool {
  beyond = @units.size - start - part.length
  beyond >= @saw.end_trim
    and (@has_ended or beyond >= max(@saw.blade_width, part.margin))
    and @suits(part, start)
}

// Returns the first cut that the part would need, if it came next and began at `start`.
fn Model.first_cut(self, part: Part, start: Int) -> Int {
  if start == @front { start + part.length } else { start - @saw.blade_width }
}

fn Model.is_too_late(self, part: Part, start: Int) -> Bool {
  @units.size - @first_cut(part, start) > @saw.distance
}

// The values that have been worked out, by where the wood starts and what's left of the order.
// The checks of one call share them, since a test that's slower is given fewer inputs.
type Known = Map<(Int, List<Int>), Int>

// Returns what the best plan for the wood that isn't committed is worth.
fn Model.best_value(self, edit known: Known) -> Int { @most_value(@front, @left, edit known) }

// Returns the most that the wood from `start` on could be worth. Each unit is either wasted
// or begins a part.
fn Model.most_value(self, start: Int, left: [Int], edit known: Known) -> Int {
  if start >= @units.size { return 0 }
  key = (start, copy left)
  if known.get(key) is some(value) { return value }

  var most = @most_value(start + 1, left, edit known)
  for index in 0..@order.size {
    most = max(most, @most_beginning_with(index, start, left, edit known) else 0)
  }

  known[key] = most
  most
}

// Returns none if the part isn't wanted, or can't begin right at `start`.
fn Model.most_beginning_with(self, index: Int, start: Int, left: [Int], edit known: Known) -> Int? {
  part = @order[index]
  if left[index] == 0 or not @fits(part, start) or @is_too_late(part, start) { return none }

  var fewer = copy left
  fewer[index] -= 1
  part.value + @most_value(start + part.length + @saw.blade_width, fewer, edit known)
}

// Returns what the simple plan is worth. It takes the lines by value, highest first and equal ones
// as they're listed, and puts each wanted part at the first place that's still free for it.
fn Model.simple_value(self) -> Int {
  // The units that a part, or the blade just after it, has taken.
  var is_taken = List.filled(@units.size + @saw.blade_width, false), total = 0
  for index in List.filled_by(@order.size, index => index).sorted_by(each => -@order[each].value) {
    part = @order[index]
    var left = @left[index]
    for start in @front..@units.size {
      if left == 0 or not @fits(part, start) or @is_too_late(part, start) { continue }

      end = start + part.length + @saw.blade_width
      if is_taken[start..end].has(true) { continue }
      for edit unit in is_taken[start..end] { unit = true }
      left -= 1
      total += part.value
    }
  }

  total
}

// Returns the order line and the start of the part that a plan has to begin with, by the rule for
// ties.
fn Model.first_part(self, edit known: Known) -> (Int, Int)? {
  most = @best_value(edit known)
  for start in @front..@units.size {
    var chosen: Int? = none
    for index in 0..@order.size {
      if @most_beginning_with(index, start, @left, edit known) != most { continue }
      if chosen is some(other) and @value_per_unit(index) <= @value_per_unit(other) { continue }
      chosen = index
    }

    if chosen is some(index) { return (index, start) }
  }

  none
}

fn Model.value_per_unit(self, index: Int) -> F64 {
  F64(@order[index].value) / F64(@order[index].length + @saw.blade_width)
}

// Returns whether one more slice could take the first cut of a wanted part past the saw. The wood
// that's still to come might be perfect.
fn Model.is_part_due(self) -> Bool {
  for index, part in @order {
    if @left[index] == 0 { continue }

    var start = @front
    while not @suits(part, start) or @is_too_late(part, start) { start += 1 }
    if @first_cut(part, start) < @units.size + @saw.longest_slice - @saw.distance { return true }
  }

  false
}

// Returns whether an earlier line, which differs in nothing but quantity, still wants a part.
fn Model.is_out_of_turn(self, index: Int) -> Bool {
  for earlier, part in @order[..index] {
    if @left[earlier] > 0 and Part { ..@order[index], quantity: part.quantity } == part {
      return true
    }
  }

  false
}

fn Model.is_chopping(self) -> Bool { @saw.longest_waste > 0 and @left.any(left => left > 0) }

fn Model.is_due(self) -> Bool {
  behind_scanner = @units.size - (@front + @saw.longest_waste)
  @is_part_due() or (@is_chopping() and behind_scanner + @saw.longest_slice > @saw.distance)
}

// Returns whether a wanted part could begin before `end`, if the wood that's to come is perfect.
fn Model.could_begin_before(self, end: Int) -> Bool {
  for index, part in @order {
    for start in @front..end {
      if @left[index] > 0 and @suits(part, start) and not @is_too_late(part, start) { return true }
    }
  }

  false
}

fn Model.commit(edit self, pieces: [Piece]) {
  for piece in pieces {
    @front += piece.length + (piece.cut?.kerf else 0)
    if piece.kind is :part(index) { @left[index] -= 1 }
  }
}

// Returns the model as it would be once these pieces were committed.
fn Model.after(self, pieces: [Piece]) -> Model {
  var later = copy self
  later.commit(pieces)
  later
}

fn Model.value_of(self, pieces: [Piece]) -> Int {
  pieces.sum(piece => if piece.kind is :part(index) { @order[index].value } else { 0 })
}

// Returns what the best plan that begins with these pieces is worth.
fn Model.best_value_with(self, pieces: [Piece], edit known: Known) -> Int {
  @value_of(pieces) + @after(pieces).best_value(edit known)
}

fn Model.next_board(edit self) {
  @units.clear()
  @front = 0
  @has_ended = false
  for index, edit left in @left { left += replace(edit @waiting[index], 0) }
}

// Returns the order line and the start of the first part among the pieces.
fn next_part(pieces: [Piece]) -> (Int, Int)? {
  for piece in pieces {
    if piece.kind is :part(index) { return (index, piece.start) }
  }

  none
}

// Returns whether the first of the pieces is a chop, which is cut waste with no part just after it.
fn begins_with_chop(pieces: [Piece]) -> Bool {
  is_before_part = pieces.get(1) is some(next) and next.kind is :part(_)
  pieces[0].kind is :waste and pieces[0].cut is not none and not is_before_part
}

// ---- The rules for each piece ----
// Each of these is given the model as it was just before that piece.

fn Model.check_each_piece(self, pieces: [Piece]) {
  for at, piece in pieces {
    before = @after(pieces[..at])
    before.check_adds_up(piece, is_last: at == pieces.size - 1)
    before.check_in_time(piece)
    before.check_chopped_just_where_needed(pieces[at..])
    if piece.kind is :part(index) {
      before.check_part_fits(piece, index)
      before.check_wanted_and_in_turn(index)
    }
  }
}

fn Model.check_adds_up(self, piece: Piece, is_last: Bool) {
  expect piece.start == @front
  if piece.cut is some(cut) {
    kerf_start = max(cut.at, piece.start)
    expect kerf_start == piece.start + piece.length
    expect cut.kerf > 0 and cut.kerf == min(cut.at + @saw.blade_width, @units.size) - kerf_start
  } else {
    expect @has_ended and is_last
  }
}

fn Model.check_in_time(self, piece: Piece) {
  if piece.cut is some(cut) { expect cut.at >= @units.size - @saw.distance }
}

// This checks the first piece of `rest`.
fn Model.check_chopped_just_where_needed(self, rest: [Piece]) {
  if begins_with_chop(rest) {
    expect @is_chopping() and rest[0].length == @saw.longest_waste
  }

  if rest[0].kind is :waste and @is_chopping() { expect rest[0].length <= @saw.longest_waste }
}

fn Model.check_part_fits(self, piece: Piece, index: Int) {
  expect piece.length == @order[index].length and @fits(@order[index], piece.start)
}

fn Model.check_wanted_and_in_turn(self, index: Int) {
  expect @left[index] > 0
  expect not @is_out_of_turn(index)
}

// ---- The rules for choosing pieces ----
// Each of these is given the model as it was before any of its pieces.

// A push makes one choice after another. Each is a chop by itself, or a part and the waste before
// it.
fn Model.check_each_choice(self, pieces: [Piece], is_hurried: Bool, edit known: Known) {
  var at = 0
  while at < pieces.size {
    before = @after(pieces[..at])
    rest = pieces[at..]
    is_lone_chop = begins_with_chop(rest) and not before.is_part_due()
    before.check_not_too_soon()
    if not is_hurried {
      first = before.first_part(edit known)
      before.check_chop_gives_way(is_lone_chop, first)
      if not is_lone_chop { check_begins_best_plan(rest, first) }
    }

    at += if is_lone_chop { 1 } else { count_through_part(rest) }
  }
}

fn count_through_part(pieces: [Piece]) -> Int {
  at = pieces.find_where(piece => piece.kind is :part(_))
    else panic("a push committed waste that's neither a chop by itself nor before a part")
  at + 1
}

fn Model.check_not_too_soon(self) { expect @is_due() }

// A chop is made by itself unless a part is due, or the best plan's first part needs no chop before
// it.
fn Model.check_chop_gives_way(self, is_lone_chop: Bool, first: (Int, Int)?) {
  is_near = first is some((_, start)) and start - @saw.blade_width - @front <= @saw.longest_waste
  expect is_lone_chop == not (@is_part_due() or is_near)
}

fn check_begins_best_plan(pieces: [Piece], first: (Int, Int)?) { expect next_part(pieces) == first }

fn Model.check_no_value_lost(self, pieces: [Piece], edit known: Known) {
  if not pieces.is_empty() {
    expect @best_value_with(pieces, edit known) == @best_value(edit known)
  }
}

// Chops that every plan would make never count as a hurried plan.
fn Model.check_search_was_needed(self, pieces: [Piece]) {
  if next_part(pieces) is none {
    expect @could_begin_before(@front + pieces.size * (@saw.longest_waste + @saw.blade_width))
  }
}

// A push only shows each plan's first part and the waste before it, so that's what has to leave
// room for as much as the simple plan.
fn Model.check_room_for_simple_plan(self, pieces: [Piece], edit known: Known) {
  var plan_start = 0
  for at, piece in pieces {
    before_plan = @after(pieces[..plan_start])
    expect before_plan.best_value_with(pieces[plan_start..at + 1], edit known)
      >= before_plan.simple_value()
    if piece.kind is :part(_) { plan_start = at + 1 }
  }
}

// A board's end shows the whole of its plan.
fn Model.check_worth_simple_plan(self, pieces: [Piece]) {
  expect @value_of(pieces) >= @simple_value()
}

fn Model.check_no_room_after_last_part(self, pieces: [Piece], edit known: Known) {
  last_part = pieces.find_last_where(piece => piece.kind is :part(_)) else -1
  expect @after(pieces[..last_part + 1]).best_value(edit known) == 0
}

// ---- The rules for what a call leaves ----

fn Model.check_nothing_left_due(self) { expect not @is_due() }
fn Model.check_whole_board_committed(self) { expect @front == @units.size }

fn Model.check_counts(self, chooser: Chooser) {
  for index, left in @left { expect chooser.remaining(index) == left + @waiting[index] }
  expect chooser.is_filled() == (@left.sum() + @waiting.sum() == 0)
}

// ---- The calls ----
// Each is made on both the chooser and the model, and the chooser's answer is checked.

fn Model.push(edit self, edit chooser: Chooser, slice: Slice) {
  hurried_before = chooser.hurried_plans()
  pieces = chooser.push(slice)
  is_hurried = chooser.hurried_plans() > hurried_before
  @units.grow_by(slice.length, slice)

  var known: Known = Map()
  @check_each_piece(pieces)
  @check_each_choice(pieces, is_hurried, edit known)
  if is_hurried {
    @check_search_was_needed(pieces)
    @check_room_for_simple_plan(pieces, edit known)
  } else {
    @check_no_value_lost(pieces, edit known)
  }

  @commit(pieces)
  @check_nothing_left_due()
}

fn Model.finish(edit self, edit chooser: Chooser) {
  hurried_before = chooser.hurried_plans()
  pieces = chooser.finish()
  is_hurried = chooser.hurried_plans() > hurried_before
  @has_ended = true

  var known: Known = Map()
  @check_each_piece(pieces)
  @check_worth_simple_plan(pieces)
  @check_no_room_after_last_part(pieces, edit known)
  if is_hurried {
    @check_search_was_needed(pieces)
  } else {
    check_begins_best_plan(pieces, @first_part(edit known))
    @check_no_value_lost(pieces, edit known)
  }

  @commit(pieces)
  @check_whole_board_committed()
  @check_counts(chooser)
  @next_board()
}

fn Model.put_back(edit self, edit chooser: Chooser, index: Int) {
  if index < 0 or index >= @order.size {
    expect chooser.put_back(index) fails :no_such_line
  } else if @left[index] + @waiting[index] == @order[index].quantity {
    expect chooser.put_back(index) fails :nothing_to_put_back
  } else {
    chooser.put_back(index)
    must_wait = not @units.is_empty() and @left.all(left => left == 0)
    if must_wait { @waiting[index] += 1 } else { @left[index] += 1 }
  }

  @check_counts(chooser)
}

// Makes all of the job's calls, and returns how many plans were hurried.
fn run(job: Job, search_limit: Size) -> Int {
  var chooser = Chooser.new(job.saw, job.order, search_limit)
  var model = Model {
    saw: job.saw,
    order: job.order,
    left: job.order.map(part => part.quantity),
    waiting: job.order.map(_ => 0),
  }

  for call in job.calls {
    match call {
      :push(slice) => model.push(edit chooser, slice)
      :finish => model.finish(edit chooser)
      :put_back(index) => model.put_back(edit chooser, index)
    }
  }

  chooser.hurried_plans()
}

// ---- The tests ----

// The highest search limit that a caller can give. No search of these jobs reaches it.
const highest_limit = 1 << 56

test "each commitment keeps the rules, and begins a most valuable plan" (seed: u64) {
  mix = Mix { has_settings: each(false, true), has_put_backs: each(false, true) }
  expect run(random_job(seed, mix), highest_limit) == 0
}

test "a search that's cut short keeps the rules, and says when it may have lost value" (seed: u64) {
  mix = Mix { has_settings: each(false, true), has_put_backs: each(false, true) }
  _ = run(random_job(seed, mix), search_limit: each(0, 30))
}

// A tie that the search could get wrong comes up in only a few jobs in a thousand, so these are
// many, and always the same.
test "3,000 jobs all break their ties by the rule" {
  expect run(random_job(u64(each(0..3000)), Mix {}), highest_limit) == 0
}

test "3,000 jobs keep the rules with the settings mixed" {
  expect run(random_job(u64(each(0..3000)), Mix { has_settings: true }), highest_limit) == 0
}

test "3,000 jobs keep the rules while parts are put back" {
  seed = u64(each(0..3000))
  mix = Mix { has_settings: seed % 2 == 1, has_put_backs: true }
  expect run(random_job(seed, mix), highest_limit) == 0
}

// Few plans of such small jobs are hurried, and fewer still are poor, so these too are many.
test "3,000 jobs in a hurry all do as well as the simple plan" {
  seed = u64(each(0..3000))
  mix = Mix { has_settings: seed % 2 == 1, has_put_backs: seed % 3 == 0 }
  _ = run(random_job(seed, mix), search_limit: 0)
}

test "1,000 jobs with alike lines cut them in turn, in a hurry or not" {
  seed = u64(each(0..1000))
  mix = Mix { has_settings: seed % 2 == 1, has_put_backs: seed % 3 > 0, twins: 2 }
  search_limit = each(highest_limit, 0)
  hurried_plans = run(random_job(seed, mix), search_limit)
  if search_limit == highest_limit { expect hurried_plans == 0 }
}
