// Finds the most valuable parts that fit in a length of board, by branch and bound.
//
// A part that begins as early as it can leaves the most room for the rest, so a plan is just a
// sequence of parts. The search extends one depth first, most promising part first, and drops any
// that can't beat the best so far.

import ./ceiling { Ceiling }
import ./demand { Demand }

// `lines` has the order line of each part, along the board. A plan `is_hurried` if the search
// reached its limit, so that there may be a better one.
pub data Plan { lines: List<Size>, value: Int, is_hurried: Bool }

// Returns a most valuable plan for the wood from `start` to `end`, where `end` allows for the last
// part's cut.
//
// Of equal plans, it chooses the one whose first part begins soonest, and then the one whose first
// part is worth most for its length. While a board is arriving only that first part is cut, so
// without this a rail could be put off behind one support after another.
//
// Once it has a plan and has tried `limit` placings of a part, it returns the best that it has
// found.
pub fn best_plan(
  take demands: List<Demand>,
  start: Int,
  end: Int,
  limit: Int = Int.max_value(),
) -> Plan {
  var search = Search.new(demands, end)
  is_complete = search.run(start, limit)
  Plan {
    lines: search.best_path.map(index => search.demands[index].line),
    value: search.best.value,
    is_hurried: not is_complete,
  }
}

// How good a plan is. `first_start` and `first_demand` describe its first part, and break ties.
data Score { value: Int, first_start: Int, first_demand: Size }

fn Score.beats(self, other: Score) -> Bool {
  (@value, other.first_start, other.first_demand) > (other.value, @first_start, @first_demand)
}

// A plan that's waiting to be tried. It's the first `depth` parts of the current path, and then one
// part of `demand`.
data Branch {
  depth: Size,
  demand: Size,
  // Where the wood after it begins.
  position: Int,
  score: Score,
  // No plan that begins this way is worth more.
  ceiling: Int,
}

fn Branch.best_case(self) -> Score { Score { ..@score, value: @ceiling } }

type Search {
  // These are sorted with the most value for their length first.
  demands: List<Demand>,
  end: Int,
  ceiling: Ceiling?,
  // The current plan as indexes into `demands`, and how many of each it leaves uncut.
  path: List<Size> = [],
  left: List<Int>,
  // The most promising is last.
  branches: List<Branch> = [],
  // The branch that was last tried for each value of `left`.
  tried: Map<List<Int>, Branch> = Map(),
  best: Score = Score { value: 0, first_start: 0, first_demand: 0 },
  best_path: List<Size> = [],
  placings: Int = 0,
}

fn Search.new(take demands: List<Demand>, end: Int) -> Search {
  demands.sort_with((a, b) => a.is_denser_than(b))
  Search {
    left: demands.map(demand => demand.quantity),
    ceiling: Ceiling.new(demands, end),
    demands,
    end,
  }
}

// Returns false if it gave up at the limit.
fn Search.run(edit self, start: Int, limit: Int) -> Bool {
  _ = @branch_from(start, none)
  while @branches.pop() is some(branch) {
    if not branch.best_case().beats(@best) { continue }
    if @placings >= limit and not @best_path.is_empty() { return false }

    @move_to(branch)
    if @is_repeat(branch) { continue }
    @tried[@left] = branch

    // Another part always adds value, so only a plan with no branches can be the best.
    if not @branch_from(branch.position, branch.score) and branch.score.beats(@best) {
      @best = branch.score
      @best_path = @path
    }
  }

  true
}

fn Search.move_to(edit self, branch: Branch) {
  for demand in @path[branch.depth..] { @left[demand] += 1 }
  @path.truncate(branch.depth)
  @path.push(branch.demand)
  @left[branch.demand] -= 1
}

// Returns whether the same parts have been tried in another order, which was at least as good.
fn Search.is_repeat(self, branch: Branch) -> Bool {
  earlier = @tried.get(@left) else return false
  earlier.position <= branch.position and not branch.score.beats(earlier.score)
}

// Adds a branch for each part that could follow the current path, whose score is `so_far`, and
// might lead to a better plan. Returns whether there were any.
fn Search.branch_from(edit self, position: Int, so_far: Score?) -> Bool {
  first_new = @branches.size
  @placings += @demands.size
  for index in 0..@demands.size {
    if @left[index] == 0 { continue }
    demand = @demands[index]
    start = demand.first_start(position) else continue

    before = so_far else Score { value: 0, first_start: start, first_demand: index }
    score = Score { ..before, value: before.value + demand.value }
    after = start + demand.span
    ceiling = score.value + @most_from(after, index)
    branch = Branch { depth: @path.size, demand: index, position: after, score, ceiling }
    if branch.best_case().beats(@best) { @branches.push(branch) }
  }

  @branches[first_new..].sort_with((a, b) => b.best_case().beats(a.best_case()))
  @branches.size > first_new
}

// Returns a limit on what the wood from `position` is worth, once one more of `taken` is cut. One
// of its two limits knows the defects, and the other knows the quantities.
fn Search.most_from(self, position: Int, taken: Size) -> Int {
  if_perfect = @most_if_perfect(position, taken)
  if @ceiling is some(ceiling) { min(ceiling.at(position), if_perfect) } else { if_perfect }
}

// This supposes that the wood has no defects, and that a fraction of a part is worth having.
fn Search.most_if_perfect(self, position: Int, taken: Size) -> Int {
  var room = @end - position, total = 0
  for index, demand in @demands {
    count = @left[index] - Int(index == taken)
    if count > room / demand.span { return total + room * demand.value / demand.span }
    total += count * demand.value
    room -= count * demand.span
  }

  total
}
