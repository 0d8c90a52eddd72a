// Finds the most valuable parts that fit in a length of board, by branch and bound.
//
// A part that begins as early as it can leaves the most room for the rest, so a plan is just a
// sequence of parts. The search extends one depth first, most promising part first, and drops any
// that can't beat the best so far.

part proofs/search

import ./ceiling { Ceiling }
import ./demand { Demand, End, have_own_lines, max_reach }
import ./placing { Placing, Plan, can_be_cut }
import ./simple { simple_plan }
import ./wood { max_value }

// Returns a most valuable plan for the wood from `start` to `end`, where `end` allows for the last
// part's cut.
//
// Of equal plans, it chooses the one whose first part begins soonest, and then the one whose first
// part is worth most for its length. While a board is arriving only that first part is cut, so
// without this a rail could be put off behind one support after another.
//
// Once it has a plan and has tried `limit` placings of a part, it returns the best that it has
// found, or the simple plan if that's better.
pub fn best_plan(
  take demands: List<Demand>,
  start: Int,
  end: End,
  limit: Int = Int.max_value(),
) -> Plan {
  proved require start >= 0 and every demand in demands { demand.is_within(start, end) }
  proved require have_own_lines(demands)
  claim can_be_cut(result.parts, old demands)

  // However low the limit is, there's a part to cut if any fits.
  claim if (old demands).any(demand => demand.is_wanted()) { not result.parts.is_empty() }

  // So the claims of `run` limit the whole plan's placings.
  claim Search.run.calls.size == 1
  claim before Search.run(_, _, given) { given == limit }

  var search = Search.new(demands, end)
  is_complete = search.run(start, limit)

  // A search that's complete can't be beaten, so only a hurried one pays for the simple plan.
  if not is_complete {
    simple = simple_plan(search.demands, end)
    if search.is_beaten_by(simple) { return Plan { ..simple, is_hurried: true } }
  }

  Plan { parts: search.best_parts(), value: search.best.value, is_hurried: not is_complete }
}

// How good a plan is. `first_start` and `first_demand` describe its first part, and break ties.
data Score { value: Int, first_start: Int, first_demand: Size }

fn Score.beats(self, other: Score) -> Bool {
  (@value, other.first_start, other.first_demand) > (other.value, @first_start, @first_demand)
}

// A plan that's waiting to be tried. It's the first `depth` parts of the current path, and then one
// part of `demand`.
data Branch {
  depth: Size,
  demand: Size,
  // Where the wood after it begins.
  position: Int,
  score: Score,
  // No plan that begins this way is worth more.
  ceiling: Int,
}

fn Branch.best_case(self) -> Score { Score { ..@score, value: @ceiling } }

type Search {
  // These are sorted with the most value for their length first.
  demands: List<Demand>,
  end: End,
  ceiling: Ceiling?,
  // The current plan, and how many of each demand it leaves uncut.
  path: List<Branch> = [],
  left: List<Int>,
  // The most promising is last.
  branches: List<Branch> = [],
  // The branch that was last tried for each value of `left`.
  tried: Map<List<Int>, Branch> = Map(),
  best: Score = Score { value: 0, first_start: 0, first_demand: 0 },
  best_path: List<Branch> = [],
  placings: Int = 0,
}
  claim @placings >= 0
  claim have_own_lines(@demands) and every demand in @demands { demand.is_within(0, @end) }
  claim if @ceiling is some(ceiling) { ceiling.reaches(@end) }
  claim is_path(@path, @demands) and is_path(@best_path, @demands)
  claim @left.size == @demands.size and every index, demand in @demands {
    @left[index] >= 0 and @left[index] == demand.quantity - times_taken(@path, index)
  }
  claim every branch in @branches { branch.follows(@path, @demands) and branch.is_within(@end) }
  // Taking the last branch only undoes parts that no other branch builds on.
  claim every i in 0..@branches.size {
    every j in 0..i { @branches[j].depth <= @branches[i].depth }
  }
  claim @best.value >= 0 and @best_path.is_empty() == (@best.value == 0)

fn Search.new(take demands: List<Demand>, end: End) -> Search {
  proved require have_own_lines(demands) and every demand in demands { demand.is_within(0, end) }
  claim result.is_fresh() and is_permutation(result.demands, old demands)

  demands.sort_with((a, b) => a.is_denser_than(b))
  Search {
    left: demands.map(demand => demand.quantity),
    ceiling: Ceiling.new(demands, end),
    demands,
    end,
  }
}

// Returns false if it gave up at the limit.
fn Search.run(edit self, start: Int, limit: Int) -> Bool {
  proved require @is_fresh() and every demand in @demands { demand.is_within(start, @end) }
  claim @demands == old @demands
  claim if @demands.any(demand => demand.is_wanted()) { not @best_path.is_empty() }

  // **The limit bounds the work.** Every placing is counted. Past the limit, the search only
  // finishes its first plan, which takes one placing of each line for each part.
  claim @placings == Int.max_value() or Demand.first_start.calls.size <= @placings
  claim before Search.branch_from(search, _, _) {
    search.placings < limit
      or (search.best_path.is_empty() and search.placings <= search.demands.size * search.path.size)
  }

  claim result or @placings >= limit

  has_branches = @branch_from(start, none)
  while @branches.pop() is some(branch) {
    invariant @demands == old @demands and @end == old @end
    invariant has_branches or @branches.is_empty()
    invariant if has_branches and @best_path.is_empty() { @is_on_first_descent() }
    invariant @placings == Int.max_value() or Demand.first_start.calls.size <= @placings
    invariant if @best_path.is_empty() { @placings <= @demands.size * (@path.size + 1) }
    decreases (max(limit - @placings, 0), @left_to_descend(), @branches.size)

    if not branch.best_case().beats(@best) { continue }
    if @placings >= limit and not @best_path.is_empty() { return false }

    @move_to(branch)
    if @is_repeat(branch) { continue }
    @tried[@left] = branch

    // Another part always adds value, so only a plan with no branches can be the best.
    if not @branch_from(branch.position, branch.score) and branch.score.beats(@best) {
      @best = branch.score
      @best_path = @path
    }
  }

  true
}

fn Search.is_beaten_by(self, plan: Plan) -> Bool {
  proved require can_be_cut(plan.parts, @demands)
  claim if result { not plan.parts.is_empty() }

  first = plan.parts.first() else return false
  first_demand = @demands.find_where(demand => demand.line == first.line)
    else panic("the plan is for these demands")
  Score { value: plan.value, first_start: first.start, first_demand }.beats(@best)
}

fn Search.best_parts(self) -> List<Placing> {
  claim result.size == @best_path.size and can_be_cut(result, @demands)

  @best_path.map(branch => {
    demand = @demands[branch.demand]
    Placing { line: demand.line, start: branch.position - demand.span, end: branch.position }
  })
}

fn Search.move_to(edit self, branch: Branch) {
  proved require branch.follows(@path, @demands)
  proved require every other in @branches { other.depth <= branch.depth }
  claim @path == (old @path)[..branch.depth] + [branch]

  for at in reverse branch.depth..@path.size {
    invariant @left.size == @demands.size and every index, demand in @demands {
      @left[index] >= 0 and @left[index] == demand.quantity - times_taken(@path[..at], index)
    }

    @left[@path[at].demand] += 1
  }

  @path.truncate(branch.depth)
  @path.push(branch)
  @left[branch.demand] -= 1
}

// Returns whether the same parts have been tried in another order, which was at least as good.
fn Search.is_repeat(self, branch: Branch) -> Bool {
  earlier = @tried.get(@left) else return false
  earlier.position <= branch.position and not branch.score.beats(earlier.score)
}

// Adds a branch for each part that could follow the current path, whose score is `so_far`, and
// might lead to a better plan. Returns whether there were any.
fn Search.branch_from(edit self, position: Int, so_far: Score?) -> Bool {
  proved require if @path.last() is some(last) {
    position == last.position and so_far == last.score and last.is_within(@end)
  } else {
    so_far is none
  }

  claim Demand.first_start.calls.size <= @demands.size
  claim @placings == min(old @placings + @demands.size, Int.max_value())
  claim @branches.size >= old @branches.size and result == (@branches.size > old @branches.size)
  claim @branches[..old @branches.size] == old @branches
  claim every branch in @branches[old @branches.size..] {
    branch.depth == @path.size
      and branch.position > position
      and branch.score.value > (so_far?.value else 0)
  }

  claim if @best_path.is_empty() and any index, demand in @demands {
    @left[index] > 0 and demand.first_start(position) is not none
  } {
    result
  }

  first_new = @branches.size
  @placings = @placings.saturating_add(@demands.size)
  for index in 0..@demands.size {
    if @left[index] == 0 { continue }
    demand = @demands[index]
    start = demand.first_start(position) else continue

    before = so_far else Score { value: 0, first_start: start, first_demand: index }
    score = Score { ..before, value: before.value + demand.value }
    after = start + demand.span
    ceiling = score.value + @most_from(after, index)
    branch = Branch { depth: @path.size, demand: index, position: after, score, ceiling }
    if branch.best_case().beats(@best) { @branches.push(branch) }
  }

  @branches[first_new..].sort_with((a, b) => b.best_case().beats(a.best_case()))
  @branches.size > first_new
}

// Returns a limit on what the wood from `position` is worth, once one more of `taken` is cut. One
// of its two limits knows just where the defects are, and the other knows the quantities.
fn Search.most_from(self, position: Int, taken: Size) -> Int {
  proved require @end - max_reach <= position <= @end and taken < @left.size and @left[taken] > 0
  claim 0 <= result <= max_value * (@end - position)

  if_packed = @most_if_packed(position, taken)
  if @ceiling is some(ceiling) { min(ceiling.at(position), if_packed) } else { if_packed }
}

// This supposes that parts never compete for the same good wood, and that a fraction of one is
// worth having. It leaves out those whose places have been passed, or a start that spoils a rail
// would look as good as one that doesn't.
fn Search.most_if_packed(self, position: Int, taken: Size) -> Int {
  proved require @end - max_reach <= position <= @end and taken < @left.size and @left[taken] > 0
  claim 0 <= result <= max_value * (@end - position)

  var room = @end - position, total = 0
  for index, demand in @demands {
    invariant room >= 0 and 0 <= total <= max_value * (@end - position - room)

    count = demand.most_that_fit(@left[index] - Int(index == taken), position)
    if count > room / demand.span { return total + room * demand.value / demand.span }
    total += count * demand.value
    room -= count * demand.span
  }

  total
}
