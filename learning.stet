// Which of its leaders a level learns from. policy.stet has the arithmetic.
part of rollout

fn learn<P: Problem>(edit weights: Weights<P.Key>, from: Leaders<P>, settings: Settings) {
  require not from.ranked.is_empty()
  claim is_learned(weights, old weights, from, settings)

  (rate, strength) = (settings.learning_rate, settings.hint_strength)
  match settings.learn_from {
    :best => policy.nudge(edit weights, from.ranked[0].trail, 1, rate, strength)
    :all_leaders => {
      // They share one nudge. If each had its own, the last would count for the most.
      var trail = Trail<P.Key>.new()
      for at, leader in from.ranked {
        invariant identical(trail, trail_of_all(from.ranked[..at]))

        trail.extend(leader.trail)
      }

      policy.nudge(edit weights, trail, from.ranked.size, rate, strength)
    }
  }
}

// Whether the weights are those that a level had, after learning from its leaders. The best leader
// gets the whole rate, or else each of them gets an equal share.
spec fn is_learned<P: Problem>(
  weights: Weights<P.Key>,
  had: Weights<P.Key>,
  from: Leaders<P>,
  settings: Settings,
) -> Bool {
  opaque

  if from.ranked.is_empty() { return false }
  identical(weights, match settings.learn_from {
    :best => nudged(had, from.ranked[0].trail, 1, settings)
    :all_leaders => nudged(had, trail_of_all(from.ranked), from.ranked.size, settings)
  })
}

// The choices of every one of these playouts.
spec fn trail_of_all<P: Problem>(examples: [playouts.Playout<P>]) -> Trail<P.Key> {
  last = examples.last() else return Trail<P.Key>.new()
  extended(trail_of_all(examples[..examples.size - 1]), last.trail)
}

// A claim can't make a call that edits its argument, so it calls these two.
fn extended<K: Key + Copy + Owned>(trail: Trail<K>, other: Trail<K>) -> Trail<K> {
  var longer = copy trail
  longer.extend(other)
  longer
}

fn nudged<K: Key + Copy + Owned>(
  weights: Weights<K>,
  trail: Trail<K>,
  sequences: Size,
  settings: Settings,
) -> Weights<K> {
  require sequences >= 1

  var next = copy weights
  policy.nudge(edit next, trail, sequences, settings.learning_rate, settings.hint_strength)
  next
}
