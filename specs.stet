// The terms that the claims on a Search use. None of this is built into a program.
part of rollout

// Every search is valid, since each constructor claims that, and each method keeps it so.
//
// It can't be a claim on the type, and nothing in the package can have a `proved require`. A user's
// release would prove those again for its own types, if the program had any claim at all, and would
// fail if it couldn't. It only proves a function's claims if its own rest on them.
pub spec fn Search.is_valid(self) -> Bool {
  @has_genuine_leaders()
    and @has_counted_playouts()
    and @kept_to_shortlist()
    and @has_lost_nothing()
}

// Every leader of every level is legal, ends the play, and has the right score.
spec fn Search.has_genuine_leaders(self) -> Bool {
  every level in @levels { @could_hold(level.leaders) }
}

spec fn Search.could_hold(self, leaders: Leaders<P>) -> Bool {
  leaders.is_valid() and leaders.capacity == @settings.leaders and leaders.are_genuine(@problem)
}

// Whether the sequence is one that a playout of this search could return.
spec fn Search.could_play(self, sequence: Sequence<P>) -> Bool {
  sequence.is_comparable()
    and problems.earns(@problem, sequence.moves, sequence.score)
    and playouts.keeps_to_shortlist(@problem, sequence.moves, @settings.shortlist)
}

// The rounds that the levels have ended account for every playout.
spec fn Search.has_counted_playouts(self) -> Bool {
  @levels.size <= @settings.levels
    and @playouts == playouts_behind(@levels, @settings)
    and @played.size == @playouts
}

// With a shortlist of N, each move that was played had fewer than N legal moves ahead of it.
spec fn Search.kept_to_shortlist(self) -> Bool {
  every sequence in @played {
    playouts.keeps_to_shortlist(@problem, sequence.moves, @settings.shortlist)
  }
}

// Nothing that was played is dropped, unless some level has leaders that make it unnecessary. Nor
// is a starting sequence, unless the top level has such leaders.
spec fn Search.has_lost_nothing(self) -> Bool {
  (every sequence in @played {
    any level in @levels { level.leaders.accounts_for(sequence) }
  }) and every sequence in @given { @levels[0].leaders.accounts_for(sequence) }
}

spec fn all_earn_their_scores<P: Problem>(problem: P, sequences: [Sequence<P>]) -> Bool {
  every sequence in sequences { problems.earns(problem, sequence.moves, sequence.score) }
}

// No level's leader is worse than it was. If a level has ended, the lowest that's left has a leader
// that's at least as good.
spec fn Search.keeps_the_best_of(self, earlier: Search<P>) -> Bool {
  every at, level in earlier.levels {
    @levels[min(at, @levels.size - 1)].leaders.is_no_worse_than(level.leaders)
  }
}

spec fn Search.has_nothing_above(self, score: P.Score) -> Bool {
  every level in @levels {
    every leader in level.leaders.ranked { leader.sequence.score <= score }
  }
}

// Whether there's a good reason for each sequence that's left out. Either one that's kept has the
// same moves and scores as much, or there's no room and all of them do.
spec fn are_the_best_of<P: Problem>(kept: [Sequence<P>], all: [Sequence<P>], room: Count) -> Bool {
  every sequence in all {
    (any leader in kept {
      leader.moves == sequence.moves and leader.score >= sequence.score
    }) or (kept.size == room and kept[kept.size - 1].score >= sequence.score)
  }
}

// Every level above the lowest has exactly the weights that it had, and the lowest has its own,
// nudged toward its own leaders. A level that has just begun had the weights of the one above.
spec fn Search.only_learned_at_the_bottom(self, earlier: Search<P>) -> Bool {
  every at, level in @levels {
    had = earlier.levels[min(at, earlier.levels.size - 1)].weights
    if at < @levels.size - 1 {
      identical(level.weights, had)
    } else {
      is_learned(level.weights, had, level.leaders, @settings)
    }
  }
}

spec fn Settings.total_playouts(self) -> Int { @rounds.power(@levels) }
