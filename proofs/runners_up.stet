// Why a level needs to pass up only its leaders, and not everything that it was offered.
part of leaders

// If the sequence was crowded out below, then all of the leaders there score as much. They're all
// different, so they leave no room for it above either.
proof fn accounting_carries_over<P: Problem>(
  below: Leaders<P>,
  above: Leaders<P>,
  sequence: Sequence<P>,
) {
  require below.is_valid(), above.is_valid()
  require below.capacity == above.capacity, below.accounts_for(sequence)
  require every leader in below.ranked { above.accounts_for(leader.sequence) }
  claim above.accounts_for(sequence)

  scores_are_in_order<P>()    // Our own problems can do without these two,
  equal_moves_are_alike<P>()  // but a user's whose moves are Maps can't.
  if below.is_closed_to(sequence) and not above.is_closed_to(sequence) {
    // Each leader below would have its own place above, and none would have the last one.
    prove every leader in below.ranked {
      0 <= above.rank_of(leader.sequence) < above.capacity - 1
        and above.ranked[above.rank_of(leader.sequence)].sequence.moves == leader.sequence.moves
    }

    pigeonhole_in_range(
      below.ranked,
      leader => above.rank_of(leader.sequence),
      0,
      above.capacity - 1,
    )
  }
}

spec fn Leaders.rank_of(self, sequence: Sequence<P>) -> Int {
  @ranked.find_where(leader => leader.sequence.moves == sequence.moves) else -1
}

spec fn Leaders.is_closed_to(self, sequence: Sequence<P>) -> Bool {
  @ranked.size == @capacity and @ranked[@ranked.size - 1].sequence.score >= sequence.score
}
