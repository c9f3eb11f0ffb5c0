// The terms for what each step of `Search.record` does to the levels.
part of rollout

spec fn Search.only_changed_levels(self, earlier: Search<P>) -> Bool {
  identical(@problem, earlier.problem)
    and @playouts == earlier.playouts
    and identical(@played, earlier.played)
}

// The earlier levels are as they were, and any below them have the weights of the lowest of those.
spec fn Search.only_began_levels(self, earlier: Search<P>) -> Bool {
  earlier.only_dropped_levels(self) and every at in earlier.levels.size..@levels.size {
    identical(@levels[at].weights, earlier.levels[earlier.levels.size - 1].weights)
  }
}

// The levels that are left are as they were.
spec fn Search.only_dropped_levels(self, earlier: Search<P>) -> Bool {
  @levels.size <= earlier.levels.size
    and every at in 0..@levels.size { identical(@levels[at], earlier.levels[at]) }
}

// Whether `found` stands for all that's on its way up: the leaders that came from below, and those
// of each earlier level that has been dropped.
spec fn Search.carries(
  self,
  found: Leaders<P>,
  earlier: [Level<P>],
  from_below: Leaders<P>,
) -> Bool {
  stands_for(found, from_below)
    and every at in @levels.size..earlier.size { stands_for(found, earlier[at].leaders) }
}

// Each level stands for the leaders that it had, and the lowest for all that came up to it too.
spec fn Search.took_in(self, earlier: [Level<P>], from_below: Leaders<P>) -> Bool {
  @carries(@levels[@levels.size - 1].leaders, earlier, from_below)
    and every at in 0..min(@levels.size, earlier.size) {
      stands_for(@levels[at].leaders, earlier[at].leaders)
    }
}

// Whether nothing is lost if these leaders take the place of the others.
spec fn stands_for<P: Problem>(these: Leaders<P>, others: Leaders<P>) -> Bool {
  these.is_no_worse_than(others) and every sequence: Sequence<P> {
    if others.accounts_for(sequence) { these.accounts_for(sequence) }
  }
}
