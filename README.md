# rollout
This Stet package finds high-scoring move sequences for one-player problems whose score is only known
after the last move, such as puzzles, packings and routes. You describe the legal moves and the final
score. The package plays many sequences at random, and learns to favor the moves of the best ones. Its
answer is the best that it found, which may not be the best there is.

Start with [A first search](#a-first-search). Before you rely on the package, read its
[limits](#limits), [what's proved](#whats-proved) and [what's only tested](#whats-only-tested).

## A first search
Add the package to a Stet program with `stet add PATH/TO/THIS/FOLDER local/rollout`. If you don't have
a program yet, `stet new . tool empty` makes one. Put this in its src/main.stet, and run it with
`stet run`.

```stet
import random
import local/rollout { Problem, Search, Settings }

// Pack crates into a van until no more fit, for the most value.
data Van { capacity: Int, crates: List<Crate> }
data Crate { size: Int, value: Int }

Van is Problem {
  // The state is the crates that have been packed, and a move is a crate's index.
  fn start(self) -> List<Int> { [] }

  fn legal_moves(self, packed: List<Int>) -> List<Int> {
    room = @capacity - packed.sum(index => @crates[index].size)
    List.filled_by(@crates.size, index => index)
      .filter(index => @crates[index].size <= room and not packed.has(index))
  }

  fn play(self, edit packed: List<Int>, index: Int) { packed.push(index) }
  fn key(self, _packed: List<Int>, index: Int) -> Int { index }
  fn score(self, packed: List<Int>) -> Int { packed.sum(index => @crates[index].value) }
}

fn main() {
  crates = [(6, 30), (3, 14), (4, 16), (2, 9)].map(((size, value)) => Crate { size, value })
  var search = Search(Van { capacity: 10, crates }, Settings { rounds: 30 }), rng = random.new(1)
  best = search.run(() => rng.float())
  Console.print("{best.moves} is worth {best.score}")  // [0, 2] is worth 46
}
```

The block that begins `Van is Problem` gives the rules of play. `Search` takes that problem and some
settings, and `run` searches with the random numbers that you give it, so the same seed always gives
the same answer. Here the answer is to pack crates 0 and 2.

demo/ has a larger program, which looks for a short tour and reports as it goes. Build and run it
with `stet build demo/main.stet -o tmp/demo && tmp/demo`.

## How it works
The method is called nested rollout policy adaptation. The rest of this page uses these words for it.

- A **playout** is one play of your problem from the start to the end, with each move picked at random.
  The moves that it picks among in a state are the **options**. If there's only one, it's **forced**.
- Each move has a **key**, which you choose, and each key has a **weight**. The higher its key's weight,
  the more likely a move is to be picked.
- A **leader** is one of the best few different sequences that have been found so far.
- A **level** keeps its own weights and its own leaders, and improves them over a number of rounds.
- In a **round**, a level asks for new sequences, and keeps the best as leaders. It then **nudges** its
  weights toward the moves of its best leader.

The lowest level gets its new sequence from one playout. A level above it has the level below run all
of its rounds afresh, from a copy of the upper level's weights. Only the lower level's leaders come
back up, and its weights are dropped. So the default search, of 2 levels and 100 rounds, makes 10,000
playouts.

## Your problem
A problem is a type of your own that has these members.

| Member | What it does |
|-|-|
| `start()` | Returns the first state. |
| `legal_moves(state)` | Returns the moves, or none of them when play has ended. **Play has to end whichever moves are chosen,** so if a state can come round again, count the moves in it. |
| `play(edit state, move)` | Makes a legal move. |
| `key(state, move)` | Says which moves are similar. Those with the same key share one weight, so what's learned about one applies to the others. |
| `move_hint(state, move)` | Says how promising a move looks. You can leave it out. See [Hints](#hints). |
| `score(state)` | Scores a final state, where higher is better. It can be an Int, a float or a tuple whose later parts break ties. Negate a cost. |

The types of states, moves, keys and scores are yours, and are taken from those signatures. If your
moves hold floats or have their own `equals`, see [Equal moves](#equal-moves).

The search can only learn what its keys tell apart, so with a poor key it may not beat random play.
**Where the best plan spreads its moves evenly, put the position in the key.** For example, a plan for
240 jobs on 20 similar machines took 180 to 200 minutes when the key was the machine, and 154 to 160
by random play. It took 140 to 143 when the key was the job and the machine.

## The search
These calls make a search, run it and read its results.

| Call | What it does |
|-|-|
| `Search(problem, settings)` | Starts with every weight at 0. |
| `Search.from_weights(problem, weights, settings)` | Starts from a Map of weights. It fails if one isn't finite. |
| `Search.from_sequences(problem, sequences, settings, weights)` | Starts from sequences that you already have, and from weights if you give them. See [Starting from sequences](#starting-from-sequences). |
| `run(random)` | Makes all the remaining playouts, and returns the best sequence, which has `moves` and a `score`. |
| `step(random)` | Makes one playout. To pause, stop calling it. |
| `is_finished()`, `playouts` | Say how far it has got. |
| `best()`, `leaders()` | Return the best sequence so far, and the best few different ones. |
| `weights()` | Returns the weights that the next playout would use, which at the end are the top level's. It makes a new Map, so keep that if you look up many keys. |
| `rollout.replay(problem, moves)` | Returns the score of any moves, or fails if one is illegal or they stop early. |

`random` returns a number that's at least 0 and less than 1, and anything else panics. If a playout
scores NaN, or a tuple that holds one, `run` and `step` fail with `ScoreIsNan`, and that playout
doesn't count.

You can leave out the settings, or any of them.

| Setting | Default | What it does |
|-|-|-|
| `levels` | 2 | This is how deeply the search is nested. It makes `rounds`^`levels` playouts in all. |
| `rounds` | 100 | Each level runs this many rounds. |
| `leaders` | 4 | Each level keeps up to this many leaders. |
| `learning_rate` | 1.0 | This is how far a round shifts the weights, from 0 to 1e100. A lower rate explores more. |
| `learn_from` | `:best` | A level learns from its best leader, or with `:all_leaders` from each at an equal share of the rate. A round then takes longer, but on the demo's tour, at a hint strength of 1 or less, the same number of playouts finds shorter ones. |
| `hint_strength` | 1.0 | The [hints](#hints) are multiplied by this, which is from 0 to 1e100. |
| `shortlist` | `none` | Only this many of a state's legal moves are options. By default they all are. See [The shortlist](#the-shortlist). |

## Hints
If you know which moves tend to be good, give your problem a `move_hint`, where higher is more
promising. It sees the state before the move, so moves that share a key can have different hints.
Without one, every hint is 0.

```stet
import random
import local/rollout { Hint, Problem, Search, Settings }

// Walk from corner 0 to each of the other corners and back, in the fewest blocks.
data Errands { corners: List<(Int, Int)> }
data Walk { at: Int, left: List<Int>, blocks: Int }

fn Errands.blocks(self, from: Int, to: Int) -> Int {
  (@corners[to].0 - @corners[from].0).abs() + (@corners[to].1 - @corners[from].1).abs()
}

Errands is Problem {
  fn start(self) -> Walk {
    Walk { at: 0, left: List.filled_by(@corners.size - 1, n => n + 1), blocks: 0 }
  }

  fn legal_moves(self, walk: Walk) -> List<Int> { walk.left }

  fn play(self, edit walk: Walk, next: Int) {
    walk.blocks += @blocks(walk.at, next)
    walk.left.retain(corner => corner != next)
    walk.at = next
  }

  fn key(self, walk: Walk, next: Int) -> (Int, Int) { (walk.at, next) }

  // A near corner is a better next stop than a far one.
  fn move_hint(self, walk: Walk, next: Int) -> Hint { -F64(@blocks(walk.at, next)) }

  fn score(self, walk: Walk) -> Int { -(walk.blocks + @blocks(walk.at, 0)) }
}

fn main() {
  errands = Errands { corners: [(0, 0), (10, 0), (0, 15), (30, 0), (30, 20), (15, 20), (20, 5)] }

  // A corner that's 10 blocks farther away starts out about a twentieth as likely.
  var search = Search(errands, Settings { hint_strength: 0.3 }), rng = random.new(1)
  Console.print("{-search.run(() => rng.float()).score} blocks")  // 110 blocks
}
```

A move's chance is in proportion to e^(weight + strength × hint), both in play and in learning, so
only the differences between a state's hints matter. Hints are never added into the weights, so you
can start another search from those without counting the hints twice. A `Hint` is a float from
-1e100 to 1e100, and anything else panics, NaN included. None is asked for where there's only one
legal move. At a strength of 0, or if each state gives all its moves the same hint, a search with no
shortlist does exactly what it would with no hints.

**Choose the strength to suit your hints' units.** Think of a gap between two hints that should make
one move about twenty times as likely as the other, and divide 3 by it. For a route, try the usual
distance from a stop to its nearest neighbor. So hints in meters need a thousandth of the strength
that hints in kilometers do. Then try half and double that. Too weak a strength does little, and too
strong a one leaves nothing to explore. On one set of 100 random stops in a unit square, where that
distance is about 0.05, the mean length over ten seeds was:

| Strength | 0 | 1 | 10 | 40 | 80 | 200 | 1000 | Always the nearest stop |
|-|-|-|-|-|-|-|-|-|
| Length | 22.2 | 20.4 | 12.0 | 8.3 | 7.9 | 8.0 | 8.9 | 10.1 |

### The shortlist
With `Settings { shortlist: 5 }`, a state's options are only the five legal moves with the highest
hints, in the order that you listed them. Of moves whose hints tie, the earlier one gets the place,
so with no hints it's the first five. Weights and the strength have no say in it.

A move that's left off has no chance, and its key learns nothing from that. A move that's the only
option is forced, so a shortlist of 1 gives plain greedy play. `replay` ignores hints and the
shortlist, and accepts any legal moves.

**A shortlist can rule out the best sequence.** If that needs even one move that's left off, no
amount of searching will find it, though you can start from it. A low hint alone only makes a move
less likely, which learning can make up for. A shortlist can also make play endless, as
[Limits](#limits) explains.

## Starting from sequences
A search can start from another's leaders, or from plans of your own. Its best sequence is then never
worse than any of them.

```stet
import random
import local/rollout { Problem, Search, Sequence, Settings, replay }

// Guess a code of digits, for a point for each one that's right.
data Lock { code: List<Int> }

Lock is Problem {
  fn start(self) -> List<Int> { [] }

  fn legal_moves(self, guess: List<Int>) -> List<Int> {
    if guess.size < @code.size { List.filled_by(10, digit => digit) } else { [] }
  }

  fn play(self, edit guess: List<Int>, digit: Int) { guess.push(digit) }
  fn key(self, guess: List<Int>, digit: Int) -> (Int, Int) { (guess.size, digit) }

  fn score(self, guess: List<Int>) -> Int {
    List.filled_by(guess.size, at => Int(guess[at] == @code[at])).sum()
  }
}

fn main() {
  lock = Lock { code: [3, 1, 4, 1, 5, 9, 2, 6] }
  var first = Search(lock, Settings { rounds: 5 }), rng = random.new(1)
  before = first.run(() => rng.float())

  // Start from its leaders, and from a plan of your own, whose score `replay` gives.
  moves: List<Int> = [3, 1, 4, 0, 0, 0, 0, 0]
  plan = Sequence<Lock> { score: replay(lock, moves), moves }
  var second = Search.from_sequences(lock, first.leaders() + [plan], Settings { rounds: 30 })
  after = second.run(() => rng.float())
  Console.print("{before.score} right, and then {after.score}")  // 5 right, and then 8
}
```

To carry over what the first one learned as well, add `weights: first.weights()`.

- **Each sequence has to replay to exactly its score.** Otherwise `from_sequences` fails with a
  `SequenceError`, which has the index of the first that doesn't. It's `:does_not_replay(index, why)`
  if a move is illegal or they stop early, and `:wrong_score(index)` for any other score, or a NaN.
  So take a score from `replay` if you've added it up another way, or have changed the problem.
- The sequences become the top level's leaders, and show at once in `best` and `leaders`. Lower
  levels begin with none. Those with the same moves count once, and only the best `leaders` of them
  are kept. Of two that tie, the one that you listed first ranks first, and a playout ranks ahead of
  both.
- They aren't playouts, and draw no random numbers.
- Giving them changes no weight. The top level learns from its leaders at the end of each of its
  rounds, whether they were given or played, with this search's hints and settings. So its first
  round plays just as it would without them.
- Their moves needn't be on the shortlist. One that's off it teaches nothing, and the sequence's other
  moves teach as usual. So a search can return a starting sequence that it couldn't have played.

## Limits
- **Memory grows with the number of options along a sequence.** A tour of 3,000 stops, with 4 rounds,
  took 1.4 GB with no shortlist, and 13 MB with a shortlist of 5.
- **Time grows with the square of the number of leaders.** It's about a second for 10,000, and minutes
  for 100,000.
- **Where states can repeat, a shortlist can make play endless, even if random play would end.** It may
  leave out every move that leads to the end. A playout has no limit on its moves, so count them in
  your state, and end play at a limit of your own.
- **Making a search from weights, and each call of `weights()`, take time in proportion to the number of
  weights.** Starting weights that play never reaches don't slow the playouts or change any sequence,
  and they come back as you gave them. So a table for a whole map is fine.

## Fine points
### Equal moves
A move has to equal itself, so it mustn't hold a NaN. A search panics if it picks one that does.

Moves are told apart by `==` alone, so equal moves should play alike. If they don't, as 0.0 and -0.0
may not, every sequence that you get back still replays to its own score. But of two with equal moves
only the better is kept as a leader, and `replay` accepts any move that equals a legal one, and plays
the one that you gave it. If you write your own `equals`, two moves that equal a third have to equal
each other, so it can't mean "close enough".

**A starting move is played as given.** It's legal if it equals a legal move by your `==`, and it
isn't swapped for that one. So if your moves hold an id and a price, and your `equals` compares only
ids, an old sequence keeps a price that's no longer on offer, and the search can return it with no
warning. To avoid that, have `==` compare everything that affects play or the score, so that such a
sequence is refused. Or keep just the id in a move, look its price up in the problem, and take each
old sequence's new score from `replay`.

### Keys that a sequence plays more than once
**If the leader played a key more than once, the round's change to its weight is divided by that
number,** at every level and rate. So a round never raises a weight by more than the learning rate,
apart from rounding. Each key has its own number, and forced moves don't count. With `:all_leaders`
it's the mean over the leaders that the level holds, if that's more than 1.

**In a round where any key's change is divided, no weight falls by more than the learning rate,** so
one round can't shut out a key that the leader kept passing over. A larger fall, after any division,
stops at the rate. That's the whole rate even with `:all_leaders`. In other rounds every change is
made in full, so a weight can fall by more.

### If your program has claims
Claims that have nothing to do with the search don't affect your release, whatever your types. But
**a claim on a function that uses a search or `replay` may have `stet release` prove the package's
claims again for your types, and it fails if it can't.** That can take a minute, and goes through for
the types that we've tried. If it fails for yours, make your claim a `tested claim`, or move it to a
function that's just handed the search's answer, and checks it.

Most of the claims on a search begin `if is_valid()`. That's proved of every new search, and `step` and
`run` keep it so. If a function of yours is passed a search and needs those claims, give it
`proved require search.is_valid()`.

## What's proved
Stet's prover has checked the statements below, except where one says that a part is only tested. The
paragraphs after the list say which problems that covers.

- Every sequence from `run`, `best` and `leaders` is legal, plays to the end, and has exactly the
  score that `replay` gives it. `replay` accepts all such sequences and no others. Here a move is
  legal if it equals a legal one by `==`.
- With a shortlist of N, each move that the search plays is legal, and has fewer than N legal moves
  ahead of it, by a higher hint or by an equal one that's listed earlier. That the search compares
  the right hints, and that every move on the shortlist gets its chance, are only tested.
- No step makes a level's best leader worse. No playout or starting sequence beats the sequence from
  `run`, or the one from `best` at any pause.
- `leaders` returns sequences with different moves, best first, and no more than you asked for. It
  only leaves out a playout or a starting sequence if one that it returns has equal moves and scores
  as much, or if it has no more room and all of them score as much.
- `from_sequences` fails exactly when a sequence doesn't replay to its score or a weight isn't finite,
  so it accepts another search's leaders on the same problem. Its search begins with no playouts and
  just the weights that you gave. With an empty list, it's the same search that `from_weights` makes.
- A lower level's learning never alters the weights of a level above it.
- The lowest level that's still under way after a step has had one nudge to its weights. That's from
  its best leader at the whole learning rate, or with `:all_leaders` from all of them at an equal
  share. That the nudge favors the moves that those leaders played, and by how much, is only tested.
- Until the search is finished, a step makes one playout, and hands it the weights that `weights`
  returned. How those steer its moves is only tested. A search is finished exactly when it has made
  `rounds`^`levels` playouts.
- `run` returns what `best` does afterward. From any pause, it leaves the search just as stepping to
  the end would, **but that's proved only for a `random` that always returns the same number.**
- `run` and `step` fail only if some sequence scores NaN, and a step that fails leaves the search as
  it was. `from_weights` fails exactly when a weight isn't finite.
- A search ends if play always does. The package has no index, range or sum that can fail, and
  panics only as the next section says.

A playout that scores NaN doesn't count in any of these. Nor do they cover running out of memory, or
a member of your problem that panics or never returns.

The proofs are for sample problems, and not for your own types. The main one is `Unruly` in
proved.stet, whose rules can be anything so long as play ends, whose moves are floats, and whose
scores are pairs of floats. Most are also checked for the demo's tour, and for a problem whose moves
are Sets and whose scores are lists.

## What's checked as it runs
A search panics if `random` or `move_hint` returns a number that's out of range, if it picks a move
that doesn't equal itself, or at its 2^63rd playout. A setting's range is checked where you build
the Settings, and a hint's where you return it.
That a move equals itself and that a score isn't NaN are checked on every playout, and the proofs
rely on those checks.

`stet add` reports 2 calls of `panic`, for the move and the count. It also reports 1 loop that may
not end. That's a playout's, which ends only if your problem's play does.

## What's only tested
These are checked by tests, on some inputs, and aren't proved.

- Moves are picked with the right chances, a nudge's arithmetic is right, and weights stay finite.
- A nudge only raises the weight of a key that was played, and only lowers that of one that was passed
  over.
- A key's change is divided by its number of plays. A round raises no weight by more than the rate, and
  one that divides any change lowers none by more. Nothing is divided or limited if no sequence plays a
  key twice.
- Play and learning use each state's hints at the strength that you set. Unless there's a shortlist,
  hints change nothing at a strength of 0, or where a state's are all the same.
- A move that's left off the shortlist, or is alone on it, teaches nothing.
- A starting sequence teaches what it would if it had been played, apart from its moves that are off
  the shortlist. Lower levels begin with no leaders.
- Starting weights that play never reaches change no sequence, come back as they were given, and don't
  slow the playouts.
- A search only returns sequences that it played or was given.
- A `SequenceError` names the first bad sequence, and gives the right reason.
- With `:all_leaders`, a leader's rank doesn't change what's learned from it.
- Of two sequences with the same score, the more recent playout ranks first, and starting sequences
  follow in their order.
- Pausing changes nothing when the random numbers vary.
- The default settings, and the limits on them, on a hint and on a random number, are as this page says.

The tests in tests/ use the public calls, and one of them compares the search, playout by playout, with
a plain recursive version. The scripts in test/ run searches of 100,000 moves, options, levels or
starting sequences, of a million playouts, and from 4,000,000 starting weights. They also release the
three examples above, and programs that have claims of their own, as a user would. AGENTS.md says where
everything is, if you want to change the package.
