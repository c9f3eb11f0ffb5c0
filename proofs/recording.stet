// The terms for what each step of `Search.record` does to the levels.
part of rollout

spec fn Search.only_changed_levels(self, earlier: Search<P>) -> Bool {
  identical(@problem, earlier.problem)
    and @playouts == earlier.playouts
    and identical(@played, earlier.played)
}

// The earlier levels are as they were, and any below them have the weights of the lowest of those.
spec fn Search.only_began_levels(self, earlier: Search<P>) -> Bool {
  earlier.only_dropped_levels(self) and every at in earlier.levels.size..@levels.size {
    identical(@levels[at].weights, earlier.levels[earlier.levels.size - 1].weights)
  }
}

// The levels that are left are as they were.
spec fn Search.only_dropped_levels(self, earlier: Search<P>) -> Bool {
  @levels.size <= earlier.levels.size
    and every at in 0..@levels.size { identical(@levels[at], earlier.levels[at]) }
}

// Whether `found` stands for all that's on its way up: the leaders that came from below, and those
// of each earlier level that has been dropped.
spec fn Search.carries(
  self,
  found: Leaders<P>,
  earlier: [Level<P>],
  from_below: Leaders<P>,
) -> Bool {
  stands_for(found, from_below)
    and every at in @levels.size..earlier.size { stands_for(found, earlier[at].leaders) }
}

// Each level stands for the leaders that it had, and the lowest for all that came up to it too.
spec fn Search.took_in(self, earlier: [Level<P>], from_below: Leaders<P>) -> Bool {
  @carries(@levels[@levels.size - 1].leaders, earlier, from_below)
    and every at in 0..min(@levels.size, earlier.size) {
      stands_for(@levels[at].leaders, earlier[at].leaders)
    }
}

// Whether nothing is lost if these leaders take the place of the others. It's opaque, and has the
// lemmas below, so that the loop's proof needn't compare scores, which is slow for some users'
// types.
spec fn stands_for<P: Problem>(these: Leaders<P>, others: Leaders<P>) -> Bool {
  opaque

  these.is_no_worse_than(others) and every sequence: Sequence<P> {
    if others.accounts_for(sequence) { these.accounts_for(sequence) }
  }
}

proof fn leaders_stand_for_themselves<P: Problem>() {
  claim every these: Leaders<P> {
    if these.is_valid() { stands_for(these, these) }
  }
}

proof fn standing_for_passes_up<P: Problem>(above: Leaders<P>, below: Leaders<P>) {
  require stands_for(above, below)
  claim every others: Leaders<P> {
    if stands_for(below, others) { stands_for(above, others) }
  }
}

// Puts the steps of `record` together. `before` has begun every level, and `after` has ended the
// rounds of one more playout. In `record` itself, there are too many facts for the prover to
// search.
proof fn recording_keeps_it_valid<P: Problem>(
  before: Search<P>,
  newest: Sequence<P>,
  from_below: Leaders<P>,
  after: Search<P>,
) {
  spec lowest = after.levels.size - 1

  require before.is_valid(), before.levels.size == before.settings.levels
  require before.could_play(newest), from_below.accounts_for(newest)
  require identical(after.problem, before.problem), identical(after.settings, before.settings)
  require identical(after.played, before.played + [newest]), identical(after.given, before.given)
  require after.playouts == before.playouts + 1, after.levels.size <= before.levels.size
  require playouts_behind(after.levels, after.settings) == before.playouts_after_this_round()
  require after.has_genuine_leaders(), after.took_in(before.levels, from_below)

  claim after.is_valid()

  // For some users' types, the claim is only proved in time if these parts of it come first.
  prove after.has_counted_playouts()
  prove after.has_lost_nothing() by {
    // What a level accounted for, it still does. If it was dropped, the lowest that's left does.
    prove every at, level in before.levels {
      stands_for(after.levels[min(at, lowest)].leaders, level.leaders)
    }
  }
}
