// Keeps the best few different playouts.

part proofs/comparing, proofs/runners_up

import ./playout { Playout, Sequence }
import ./policy { Count }
import ./problem { Problem, earns }

// They're ranked best first. Of two that tie, the one that was offered later comes first, which
// lets a search drift among sequences that score the same.
pub type Leaders<P: Problem> { pub readonly capacity: Count, pub readonly ranked: List<Playout<P>> }

pub fn Leaders.new(capacity: Count) -> Leaders<P> { Leaders { capacity, ranked: [] } }

pub fn Leaders.offer(edit self, take playout: Playout<P>) {
  spec can_be_ranked = (old self).is_valid() and (old playout).sequence.is_comparable()

  claim not @ranked.is_empty() and @capacity == old @capacity
  claim every leader in @ranked { identical(leader, old playout) or (old self).holds(leader) }
  claim if can_be_ranked { @is_valid() }
  claim if can_be_ranked {
    @reaches(old playout.sequence.score) and @is_no_worse_than(old self)
  }

  claim if can_be_ranked { @accounts_for(old playout.sequence) }
  claim if can_be_ranked {
    every sequence: Sequence<P> {
      if (old self).accounts_for(sequence) { @accounts_for(sequence) }
    }
  }

  // A tie goes to the newcomer.
  claim if can_be_ranked {
    if (old self).ranked.first() is some(first)
        and first.sequence.score > old playout.sequence.score {
      identical(@ranked[0], first)
    } else {
      identical(@ranked[0], old playout)
    }
  }

  proof scores_are_in_order<P>()
  proof equal_moves_are_alike<P>()
  score = playout.sequence.score
  if @ranked.find_where(leader => leader.sequence.moves == playout.sequence.moves) is some(rank) {
    // Equal moves can still score differently, as 0.0 and -0.0 may.
    if @ranked[rank].sequence.score > score { return }
    _ = @ranked.remove(rank)
  }

  rank = @ranked.find_where(leader => leader.sequence.score <= score) else @ranked.size
  @ranked.insert(rank, playout)
  @ranked.truncate(@capacity)
}

// Takes in leaders that were found later than these.
pub fn Leaders.merge(edit self, take later: Leaders<P>) {
  spec both_were_valid = (old self).is_valid() and (old later).is_valid()

  claim @ranked.is_empty() == ((old self).ranked.is_empty() and (old later).ranked.is_empty())
  claim every leader in @ranked { (old self).holds(leader) or (old later).holds(leader) }
  claim @capacity == old @capacity
  claim if both_were_valid { @is_valid() }
  claim if both_were_valid { @is_no_worse_than(old self) and @is_no_worse_than(old later) }
  claim if both_were_valid {
    every sequence: Sequence<P> {
      if (old self).accounts_for(sequence) { @accounts_for(sequence) }
    }
  }

  claim if both_were_valid {
    every leader in (old later).ranked { @accounts_for(leader.sequence) }
  }

  claim if both_were_valid and (old later).capacity == @capacity {
    every sequence: Sequence<P> {
      if (old later).accounts_for(sequence) { @accounts_for(sequence) }
    }
  }

  // Our own problems can do without this, but a user's whose scores are nested lists can't.
  proof scores_are_in_order<P>()

  // The worst goes first, so that those which tie keep their order.
  var waiting = take later.ranked
  while waiting.pop() is some(playout) { @offer(playout) }
  prove every sequence: Sequence<P> {
    if both_were_valid
        and (old later).capacity == @capacity
        and (old later).accounts_for(sequence) {
      @accounts_for(sequence)
    }
  } by {
    accounting_carries_over(old later, self, sequence)
  }
}

// Whether they have different moves, come best first, and fit.
pub spec fn Leaders.is_valid(self) -> Bool {
  @ranked.size <= @capacity
    and (every leader in @ranked { leader.sequence.is_comparable() })
    and every j in 0..@ranked.size {
      every i in 0..j {
        @ranked[i].sequence.score >= @ranked[j].sequence.score
          and @ranked[i].sequence.moves != @ranked[j].sequence.moves
      }
    }
}

// Whether there's a leader, and it scores at least this much.
pub spec fn Leaders.reaches(self, score: P.Score) -> Bool {
  not @ranked.is_empty() and @ranked[0].sequence.score >= score
}

pub spec fn Leaders.is_no_worse_than(self, other: Leaders<P>) -> Bool {
  other.ranked.is_empty() or @reaches(other.ranked[0].sequence.score)
}

pub spec fn Leaders.holds(self, playout: Playout<P>) -> Bool {
  any leader in @ranked { identical(leader, playout) }
}

pub spec fn Leaders.are_genuine(self, problem: P) -> Bool {
  every leader in @ranked { earns(problem, leader.sequence.moves, leader.sequence.score) }
}

// Whether there's a good reason if the sequence isn't a leader. Either one has the same moves and
// scores as much, or there's no room and all of them do.
pub spec fn Leaders.accounts_for(self, sequence: Sequence<P>) -> Bool {
  (any leader in @ranked {
    leader.sequence.moves == sequence.moves and leader.sequence.score >= sequence.score
  }) or (@ranked.size == @capacity and @ranked[@ranked.size - 1].sequence.score >= sequence.score)
}
