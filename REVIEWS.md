# Reviews

## 2027-01-09, at de1acab
I tried these, from programs that add the package as a user would:
- 6,000 random searches against a separate model, written from README.md and the tickets. They mixed
  starting sequences, weights, hints, shortlists, repeated keys and moves, many ties and both ways of
  learning. The leaders, best sequence, weights and random draws agreed at all 75,784 pauses.
- 216,000 searches at the limits of weights, hints, strength, rate and random numbers, with infinite
  scores. Also NaN scores, a random number of 1, weights of 1e17, an `equals` that means "close
  enough", weights saved as JSON, and leaders gathered from four tasks. None broke a rule.
- Tours of up to 2,000 stops, 13 levels, and up to 100,000 leaders.
- Building and proving ten mixes of types for moves and scores, and releasing some twenty programs,
  with and without claims of their own.

I found no wrong sequence, score or weight. Both bugs stop a user's program from being released.

### Bug 1: a program that calls `from_sequences` can't be released
**Input:** README.md's third example (`Lock`), unchanged, as src/main.stet of a new program.

```sh
stet new . tool empty && rm -f src/*.tests   # Then put the example in src/main.stet.
stet add PATH/TO/THIS/FOLDER local/rollout
stet release
```

**Right answer:** it's released, as the first two examples are. SPEC.md asks for a package that other
programs import, and the ticket for this very example. README.md also said that the package has no
range that can fail, and that nothing is proved again for a program with no claims.

**What it did:** `stet prove`, `stet build` and the built program all work, but the release fails:

```
deps/local.rollout/rollout.stet:173:3: error: unproved: This value may not satisfy its `where` clause,
and `must only panic explicitly` covers it. This is in package `local/rollout`. Its author needs to fix it.
release: FAILED at the release.
```

I tried over ten programs that call `from_sequences`, and none could be released. Most gave that
error, including the one in test/user_claims.sh. Some fail sooner, on one of the package's claims,
though they have no claim of their own. For one, change the first example (`Van`) to start with
`Search.from_sequences(Van { capacity: 10, crates }, [], Settings { rounds: 30 })`. After 36 s its
release says "the claim at deps/local.rollout/problem.stet:55 isn't proved". With `from_weights` and
an empty Map, it's released in a second.

### Bug 2: a program with a claim, Maps for moves and `List<F64>` for scores can't be released
**Input:** this program, set up in the same way. It doesn't call `from_sequences`.

```stet
import local/rollout { Problem, Search }

data Pick { offers: List<Map<Int, Int>> }

Pick is Problem {
  fn start(self) -> Int? { none }
  fn legal_moves(self, size: Int?) -> List<Map<Int, Int>> { if size is none { @offers } else { [] } }
  fn play(self, edit size: Int?, offer: Map<Int, Int>) { size = offer.size }
  fn key(self, _size: Int?, offer: Map<Int, Int>) -> Int { offer.size }
  fn score(self, size: Int?) -> List<F64> { [F64(size else 0)] }
}

fn doubled(n: u8) -> Int {
  claim result >= n

  Int(n) * 2
}

fn main() {
  Console.print("{doubled(2)}")
  var search = Search(Pick { offers: [Map.of_pairs([(1, 1)])] })
  Console.print("{search.run(() => 0.5).score}")
}
```

**Right answer:** it's released, as it is without `doubled`. README.md says that the types are the
user's, and the claim has nothing to do with the search. README.md does warn that a release can fail
like this, but the user has no way to mend the package's proof.

**What it did:** "release: FAILED: 2 claims aren't proved (deps/local.rollout/leaders.stet:28,
deps/local.rollout/rollout.stet:305)". `stet prove` passed for the other nine mixes of types.

### For the owner to decide
Each of these follows the rules as they're written, but could hurt a user.

1. **A starting plan that never uses some key can stop the search from improving.** A key that's only
   passed over falls in full, so one round can take it to -60, and it's never tried again. Take the
   240 jobs on machines of 6, 3, 2 and 1 minutes, keyed by machine, whose best plan takes 120. These
   are the minutes over seeds 1 to 10:

   | Settings | Starting plan | With it | Without it |
   |-|-|-|-|
   | `levels: 1, rounds: 10000` | All on the fastest (240) | 240 every time | 120 every time |
   | `rounds: 20` | 80 and 160 on the two fastest (160) | 160 eight times, 122 twice | 121 to 132 |

   In the first row even random play does better, at 204 to 234. With the default settings the plans
   did no harm here, but with 2,400 jobs a plan of 0, 437, 654 and 1,309 left eight seeds at 1,310,
   where all reach 1,203 or less without it. `:all_leaders` mostly avoided it for 240 jobs. Should a
   weight's fall be limited too, or should README.md warn of this?
2. **An old sequence can keep a score that no legal play earns.** Say that a move is `{ id, price }`,
   with an `equals` that only compares ids. Search one choice between prices of 10 and 20, and start
   a search of prices 50 and 30 from its leaders. They're accepted, and it returns id 0 at a price of
   10, with no warning. `replay` agrees, since it plays the move that it's given. That was settled for
   `replay`, but such a move can now be a search's answer. Should `from_sequences` refuse it?
3. **A shortlist can make play endless.** Walk from 0 by steps of -1 or 1 until 3 away, with a hint of
   minus the distance from 0. README.md rules that out, since the moves aren't counted, yet the default
   search ends and finds the best. With `shortlist: 1`, one playout had taken 690 MB when I stopped it
   after 3 s. Should there be a limit on a playout's moves?
4. **Time grows with the square of the number of leaders.** Each call of `leaders()`, and
   `from_sequences`, takes 0.2 s with 10,000 of them and about 26 s with 100,000. SPEC.md only asks
   for a few.

## 2027-01-09, second review, at 0e02b20
The code is the same as above, so bugs 1 and 2 still stand. I tried what that review didn't list:
- Sixteen mixes of types, with records, variants, optionals, Texts, Decimals, Durations and Frozen
  values, and with a NaN inside a record, list, array or Frozen. Also hints that are declared wrongly.
- Releasing nine programs with a claim of their own, one under `must only panic explicitly`, and
  libraries for JavaScript, WebAssembly and Python. None calls `from_sequences`, and all were released.
  JavaScript and WebAssembly gave exactly the native scores.
- A search inside another's `score`, copies that carry on in four tasks from every pause, a search fed
  its own leaders twice, leaders saved as JSON, a problem with no moves, and the largest Int for
  `rounds`, `leaders` and `shortlist`.
- Queens, packing, change, walks and jobs whose best answers are known, against random play. README.md's
  advice on strengths and on `:all_leaders` held, the first on another set of stops.
- Time and memory, as the stops, the starting weights and the levels grow.

I found no wrong sequence, score or weight, and one search that's far too slow.

### Bug 3: starting weights that play never reaches turn seconds into minutes
**Input:** a walk of 50 steps from the middle of a map, whose starting weights favor east in each
cell. This program searches a map of 100 by 100 cells, and then one of 1,000 by 1,000. No move is made
from outside the smaller one. Set it up as for bug 1, and run out/main.

```stet
import random
import local/rollout { Problem, Search, Settings }

data Hike {}
data Spot { x: Int, y: Int, steps: Int }

Hike is Problem {
  fn start(self) -> Spot { Spot { x: 0, y: 0, steps: 0 } }
  fn legal_moves(self, at: Spot) -> List<Int> { if at.steps < 50 { [0, 1, 2, 3] } else { [] } }

  fn play(self, edit at: Spot, way: Int) {
    at.x += Int(way == 0) - Int(way == 1)
    at.y += Int(way == 2) - Int(way == 3)
    at.steps += 1
  }

  fn key(self, at: Spot, way: Int) -> (Int, Int, Int) { (at.x, at.y, way) }
  fn score(self, at: Spot) -> Int { at.x }
}

fn main() {
  for reach in [50, 500] {
    var weights = Map<(Int, Int, Int), F64>(), rng = random.new(1)
    for x in -reach..reach {
      for y in -reach..reach {
        for way in 0..4 { weights[(x, y, way)] = if way == 0 { 0.5 } else { 0.0 } }
      }
    }

    start = Clock.monotonic()
    var search = Search.from_weights(Hike {}, weights, Settings { levels: 3 })
    Console.print("{search.run(() => rng.float()).moves} in {Clock.monotonic() - start}")
  }
}
```

**Right answer:** both take about 7 s, since they make the same million playouts and learn the same
things. README.md offers a Map of starting weights with no word on its size, and a user has to list
every key beforehand, so a table for the whole map is ordinary use.

**What it did:** it printed the same moves twice, after 7 s and then after **189 s**. With
`levels: 1` the extra weights cost nothing, and it gets worse with more levels and fewer rounds. For
the same 10,000 playouts of such a walk:

| Levels and rounds | 1 and 10,000 | 2 and 100 (the default) | 4 and 10 |
|-|-|-|-|
| 40,000 weights | 0.06 s | 0.07 s | 0.15 s |
| 4,000,000 weights | 0.07 s | 2.0 s | 19 s |

### For the owner to decide
5. **The ticket's 240 jobs lose to random play again on 20 similar machines.** The key is still the
   machine. README.md allows this for a poor key, but doesn't say how to tell one, and the ticket on
   overshooting called this key ordinary use. These are the minutes over seeds 1 to 10:

   | Minutes for a job | Best | Default | `:all_leaders` | Random (rate 0) | Key is job and machine |
   |-|-|-|-|-|-|
   | 1 on each machine | 12 | 16 to 18 | 15 to 17 | 14 to 15 | 13 to 14 |
   | 10, 11, 12, 10, 11 and so on | 132 | 180 to 204 | 165 to 180 | 154 to 160 | 140 to 143 |

   Should README.md say to put the position in the key where the best plan spreads its moves evenly?
6. **A large problem with no shortlist takes gigabytes, and README.md doesn't warn of it.** The demo's
   tour on random stops took 166 MB for 1,000 stops and 10 rounds. With only 4 rounds it took 1.4 GB
   for 3,000 stops and 3.7 GB for 5,000, though the answer is a few lists of stops. With
   `shortlist: 5`, the 3,000 took about 13 MB. Should README.md say so?
