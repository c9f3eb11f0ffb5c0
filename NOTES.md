# Notes

## Open questions about the spec
None.

## Rules that must always hold
They hold with any settings, hints, starting weights and starting sequences.

1. Every sequence that I get back is legal, plays to the end, and replays to exactly its score.
2. The leaders are the best sequences that were played or given at the start. They all have different
   moves, come best first, and are no more than I asked for. A level replaces its best leader only
   with one that scores at least as well, so the best sequence is never lost.
3. A lower level's learning never alters the weights held by the level above.
4. Pausing changes nothing: the same random numbers give the same result, wherever I pause.
5. A whole search makes exactly rounds^levels playouts. Starting sequences aren't playouts.
6. Apart from rounding, a round never raises a weight by more than the learning rate, and one in which
   any key's change is divided lowers none by more. No change is divided, and no fall is limited,
   unless a sequence plays a key twice.
7. With a shortlist of N, every move in a playout is legal, and has fewer than N legal moves ahead of
   it, by a higher hint or by an equal one that's listed earlier.
8. Starting weights that play never reaches change no sequence, and come back as I gave them.

## Other rules
- Of two playouts with the same score, the more recent one ranks first.
- The same moves in another order are a different sequence.
- A playout draws one random number for each move that isn't forced, and none for one that is.
- A choice among moves that all have the same key isn't forced, and counts as a play of that key.
- Where there's more than one legal move, a playout asks for the hint of each, once. So a hint that's
  out of range panics even at a strength of 0, or if its move would be left off the shortlist.
- A starting sequence is checked, and its hints are asked for in the same way, when the search is
  made, even if there's no room for it among the leaders.
- If a starting sequence and a starting weight are both bad, the failure is the sequence's.
- A starting move that's off the shortlist doesn't count as a play of its key.
- If several options equal a starting move, it's learned as the one that has its key, or else as the
  first.
- Hints of 0.0 and -0.0 tie. A move that's listed twice can take two places on the shortlist.
- A key that has no entry in the weights weighs 0. Only keys that were options in a sequence that was
  learned from get an entry. They come after the starting keys, in the order that they were met.
- On a finished search, `step` does nothing, and `run` returns the best sequence again.
- A paused search is a value in memory, and doesn't outlive the process. A program can save its
  weights, and start a new search from them.
- Weights are floats, so a nudge that's under about 1e-16 of a weight is lost. Starting weights
  near 1e17 learn nothing at the default rate.
