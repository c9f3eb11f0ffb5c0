# Notes

## Open questions about the spec
- **Should a nudge be smaller when a key comes up many times in one sequence?** Here it isn't, as in
  the usual algorithm, so it can overshoot and make the best sequence less likely. Take 400 choices
  of 0 or 1, keyed by the digit, that aim for 300 ones. With the default settings, four seeds of five
  miss by 100, where random play misses by about 60, and a rate of 0.01 never misses. Dividing by
  the number of times would mend that, but would change how fast most problems learn.
- **What are the leaders after the first one for?** The spec keeps "a few distinct leaders", but
  shifts the weights "toward the best". So each level has one set of weights, and by default
  learns from its best leader alone. The others are passed up and reported as runners-up. With
  `learn_from: :all_leaders` it learns from all of them, which may make the better default. But
  its weights then don't prefer the best leader to the others.
- **What makes two leaders distinct?** Here, any difference in their moves, including their order.
  Moves are compared by `==`. If two sequences have equal moves and yet score differently, only the
  better one is a leader.
- **Should `replay` play the move that it's given, or the legal one that equals it?** Here it's the
  one that it's given. So where equal moves play differently, it can report a score that no legal
  play earns, which matters if it judges other people's answers. Playing the legal one would score
  a search's own sequence wrongly when two legal moves are equal.
- **Should a move that holds a NaN be a failure that a caller can catch?** Here it's a panic, like a
  random number that's out of range, since it's a mistake in the problem and can't be replayed.
- **Does a pause have to outlive the process?** Here it doesn't. A paused search is a value in
  memory. Its weights are a plain Map, which a program can save and start a new search from.

## Rules that must always hold
1. Every sequence that I get back is legal, plays to the end, and replays to exactly its score.
2. A level replaces its leader only with one that scores at least as well, so the best sequence
   that any playout found is never lost.
3. A lower level's learning never alters the weights held by the level above.
4. The leaders all have different moves, come best first, and are no more than I asked for.
   They're the best that were played.
5. Pausing changes nothing: the same random numbers give the same result, wherever I pause.
6. A whole search makes exactly rounds^levels playouts.

## Other rules
- Of two sequences with the same score, the one that was played most recently ranks first.
- A playout draws one random number for each move that has an alternative, and none for a forced one.
- A key that has no entry in the weights weighs 0. Only keys that were options in a sequence that was
  learned from get an entry.
- On a finished search, `step` does nothing, and `run` returns the best sequence again.
- The learning rate is from 0 to 1e100, so that no weight can overflow.
- Weights are floats, so a nudge that's under about 1e-16 of a weight is lost. Starting weights
  near 1e17 learn nothing at the default rate.
