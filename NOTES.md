# Notes

## Open questions about the spec
None.

## Rules that must always hold
1. Every sequence that I get back is legal, plays to the end, and replays to exactly its score.
2. A level replaces its leader only with one that scores at least as well, so the best sequence
   that any playout found is never lost.
3. A lower level's learning never alters the weights held by the level above.
4. The leaders all have different moves, come best first, and are no more than I asked for.
   They're the best that were played or given at the start.
5. Pausing changes nothing: the same random numbers give the same result, wherever I pause.
6. A whole search makes exactly rounds^levels playouts.
7. A round never raises a weight by more than the learning rate, apart from rounding.
8. If no sequence plays a key twice, no change is divided and no fall is limited: the same random
   numbers give exactly the sequences and weights that they would without those rules.
9. With a shortlist of N, every move that the search plays is legal, and has fewer than N legal moves
   ahead of it, by a higher hint or by an equal one that's listed earlier.
10. With no shortlist, if the strength is 0, or if each state gives all its moves the same hint,
    however large, the same random numbers give exactly the sequences and weights that they would
    with no hints.
11. A search's best sequence is never worse than one that it started from.
12. With an empty list of starting sequences, the same random numbers give exactly the sequences and
    weights that they would with no list.
13. In a round where any key's change is divided, no weight falls by more than the learning rate,
    apart from rounding.
14. Starting weights that play never reaches change no sequence, and come back as I gave them.

Rules 1 to 8, 13 and 14 hold with any hints, strength and shortlist, and all of them with any starting
sequences. Those aren't playouts, so rule 6 doesn't count them, and rule 9 doesn't limit their moves.

## Other rules
- Of two sequences with the same score, the one that was played most recently ranks first. Starting
  sequences come after those that were played, in the order that they were listed.
- Two leaders are distinct when their moves differ, and the order of the moves counts.
- A playout draws one random number for each move that has an alternative, and none for a forced one.
- A move is forced only if it's the one option: the one legal move, or the one on a shortlist of 1.
  A choice among moves that all have the same key counts as a play of that key.
- Where there's more than one legal move, a playout asks for the hint of each, once. So a hint that's
  out of range panics even at a strength of 0, or if its move would be left off the shortlist.
- A starting sequence's hints are asked for in the same way, when the search is made. Each sequence is
  checked then too, even if there's no room for it among the leaders.
- A starting move that's off the shortlist doesn't count as a play of its key.
- If several options equal a starting move, it's learned as the one that has its key, or else as the
  first.
- Hints of 0.0 and -0.0 tie. A move that's listed twice can take two places on the shortlist.
- A key that has no entry in the weights weighs 0. Only keys that were options in a sequence that was
  learned from get an entry.
- On a finished search, `step` does nothing, and `run` returns the best sequence again.
- A paused search is a value in memory, and doesn't outlive the process. A program can save its
  weights, and start a new search from them.
- The learning rate is from 0 to 1e100, so that no weight can overflow.
- Weights are floats, so a nudge that's under about 1e-16 of a weight is lost. Starting weights
  near 1e17 learn nothing at the default rate.
