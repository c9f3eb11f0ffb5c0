// Checks the weights and sequences that a search is given, and gets them ready for its top level.
part of rollout

fn starting_weights<K: Key + Copy + Owned>(take weights: Map<K, F64>) -> Weights<K> {
  if weights.any((_, weight) => not weight.is_finite()) { fail WeightIsNotFinite {} }
  Weights(weights)
}

// Fails at the first sequence that doesn't replay to exactly its score.
fn check_sequences<P: Problem>(problem: P, sequences: [Sequence<P>]) fails SequenceError {
  claim succeeds == all_earn_their_scores(problem, sequences)

  for index, sequence in sequences {
    score = problems.replay(problem, sequence.moves) catch why {
      fail SequenceError.does_not_replay(index, why)
    }

    if score != sequence.score { fail SequenceError.wrong_score(index) }
  }
}

// Returns the best few as leaders. Of two that tie, the one that's listed first ranks first.
fn rank_sequences<P: Problem>(
  problem: P,
  sequences: [Sequence<P>],
  settings: Settings,
) -> Leaders<P> {
  spec were_checked = all_earn_their_scores(problem, sequences)

  claim result.capacity == settings.leaders and result.ranked.is_empty() == sequences.is_empty()
  claim if were_checked { result.is_valid() and result.are_genuine(problem) }
  claim if were_checked {
    every sequence in sequences { result.accounts_for(sequence) }
  }

  // They're offered in reverse, since a tie goes to the one that's offered later.
  var best = Leaders<P>.new(settings.leaders)
  for at, sequence in reverse sequences {
    invariant if were_checked { best.is_valid() and best.are_genuine(problem) }
    invariant if were_checked {
      every later in at..sequences.size { best.accounts_for(sequences[later]) }
    }

    best.offer(playouts.retrace(problem, sequence, settings.shortlist))
  }

  best
}
