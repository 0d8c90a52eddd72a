// The terms that the search's own claims use. Nothing here runs.

part of search

// Whether the branch's part can be cut after the parts of `path` that come before it.
spec fn Branch.follows(self, path: [Branch], demands: [Demand]) -> Bool {
  if @depth > path.size or @demand >= demands.size { return false }

  demand = demands[@demand]
  start = @position - demand.span
  demand.can_start_at(start)
    and (@depth == 0 or path[@depth - 1].position <= start)
    and times_taken(path[..@depth], @demand) < demand.quantity
}

// Each part takes up some of the wood, which is what keeps a score inside an Int.
spec fn Branch.is_within(self, end: Int) -> Bool {
  @position <= end
    and 0 < @score.value <= max_value * (@position - (end - max_reach))
    and @score.value <= @ceiling
}

spec fn times_taken(path: [Branch], demand: Int) -> Int {
  path.count(branch => branch.demand == demand)
}

spec fn is_path(path: [Branch], demands: [Demand]) -> Bool {
  every depth, branch in path { branch.depth == depth and branch.follows(path, demands) }
}

spec fn Search.is_fresh(self) -> Bool {
  @path.is_empty()
    and @branches.is_empty()
    and @tried.is_empty()
    and @best_path.is_empty()
    and @placings == 0
}

// Until there's a plan, the search heads straight for one. Its next branch adds to the current
// path, and is worth more than any that's been tried, so it can't be dropped.
spec fn Search.is_on_first_descent(self) -> Bool {
  next = @branches.last() else return false
  next.depth == @path.size and every _, earlier in @tried { earlier.score.value < next.score.value }
}

// How much of the wood the first descent has yet to pass.
spec fn Search.left_to_descend(self) -> Int {
  if @best_path.is_empty() and @branches.last() is some(next) {
    @end - next.position + 1
  } else {
    0
  }
}
