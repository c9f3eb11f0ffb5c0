// This file is only here for its proofs. It has no `pub module` line, so users can't import it.
import ./playout
import ./policy { Chooser, HintStrength, LearningRate, Trail, Weights }
import ./rollout { Fraction, Hint, Problem, Search, Sequence, Settings }

// The prover's own sample problem has tame moves and scores. This one has floats for both, so a
// move or either part of a score can be NaN, and equal moves can play differently. Its rules are
// tables that can hold anything, and all that's known is that play ends.
pub data Unruly {
  most_moves: Size,
  moves: Map<Played, List<F64>>,
  keys: Map<(Played, u64), Int>,
  hints: Map<(Played, u64), Hint>,
  scores: Map<Played, (F64, F64)>,
}

// The bits of each move so far.
pub type Played = List<u64>

pub Unruly is Problem {
  fn start(self) -> Played { [] }

  fn legal_moves(self, played: Played) -> List<F64> {
    if played.size < @most_moves { @moves.get(played) else [] } else { [] }
  }

  fn play(self, edit played: Played, move: F64) { played.push(move.bits()) }
  fn key(self, played: Played, move: F64) -> Int { @keys.get((played, move.bits())) else 0 }

  fn move_hint(self, played: Played, move: F64) -> Hint {
    @hints.get((played, move.bits())) else 0.0
  }

  fn score(self, played: Played) -> (F64, F64) { @scores.get(played) else (0.0, 0.0) }
}

// Calls every public function, so that each one's claims are proved for such a problem.
pub fn use_everything(
  problem: Unruly,
  sequences: List<Sequence<Unruly>>?,
  weights: Map<Int, F64>?,
  settings: Settings,
  edit numbers: List<Fraction>,
) -> List<Sequence<Unruly>> {
  claim terminates
  claim never panics except [playout.move_is_not_itself, playout.too_many_to_count]

  var search = if sequences is some(given) {
    Search.from_sequences(problem, given, settings, weights else Map())
  } else if weights is some(start) {
    Search.from_weights(problem, start, settings)
  } else {
    Search(problem, settings)
  }

  search.step(() => numbers.pop() else 0.0)
  if search.best() is some(best) { _ = rollout.replay(problem, best.moves) }
  _ = search.run(() => numbers.pop() else 0.0)
  search.leaders()
}

// A user whose claims rest on the package's has to prove those again for their own types. They're
// hardest to prove where moves and scores are collections, so this problem has those.
pub data Bundles { moves: Map<Size, List<Set<Int>>>, scores: Map<Size, List<F64>> }

pub Bundles is Problem {
  fn start(self) -> List<Set<Int>> { [] }
  fn legal_moves(self, played: List<Set<Int>>) -> List<Set<Int>> { @moves.get(played.size) else [] }
  fn play(self, edit played: List<Set<Int>>, move: Set<Int>) { played.push(move) }
  fn key(self, _played: List<Set<Int>>, move: Set<Int>) -> Int { move.size }
  fn score(self, played: List<Set<Int>>) -> List<F64> { @scores.get(played.size) else [] }
}

pub fn use_collections(problem: Bundles, settings: Settings) -> List<Sequence<Bundles>> {
  var search = Search(problem, settings)
  _ = search.run(() => 0.5)
  Search.from_sequences(problem, search.leaders(), settings).leaders()
}

// However far a search has got, its best is never worse than a sequence that it started from.
pub fn best_after_steps(
  problem: Unruly,
  sequences: [Sequence<Unruly>],
  settings: Settings,
  weights: Map<Int, F64>,
  steps: Size,
  edit numbers: List<Fraction>,
) -> Sequence<Unruly>? {
  claim if succeeds {
    every start in sequences { result is some(best) and best.score >= start.score }
  }

  var search = Search.from_sequences(problem, sequences, settings, weights)
  for _ in 0..steps {
    invariant search.is_valid()

    search.step(() => numbers.pop() else 0.0) catch _ {}
  }

  search.best()
}

// With no sequences it's the very search that `from_weights` makes, so it goes on in the same way.
pub fn start_from_no_sequences(
  problem: Unruly,
  weights: Map<Int, F64>,
  settings: Settings,
) -> (Search<Unruly>, Search<Unruly>) {
  claim if succeeds { identical(result.0, result.1) }

  (
    Search.from_sequences(problem, [], settings, weights),
    Search.from_weights(problem, weights, settings),
  )
}

// A search's leaders are always accepted by another on the same problem, whatever its settings.
pub fn accepts_leaders(
  problem: Unruly,
  earlier: Settings,
  later: Settings,
  edit numbers: List<Fraction>,
) -> Bool {
  claim result

  var search = Search(problem, earlier)
  _ = search.run(() => numbers.pop() else 0.0) catch _ {}
  _ = Search.from_sequences(problem, search.leaders(), later) catch _ { return false }
  true
}

// `run` does just what `step` would if it were called until the end, from any point in a search. So
// it can't matter how many steps come first.
fn run_at_once(edit search: Search<Unruly>, random: pure fn() -> Fraction) {
  claim same as step_to_the_end

  _ = search.run(random)
}

fn step_to_the_end(edit search: Search<Unruly>, random: pure fn() -> Fraction) {
  while not search.is_finished() { search.step(random) }
}

// `same as` can't compare functions whose closure edits something, as a generator's does. So that
// proof is for a random number that can be any one, but never changes. tests/pause.tests varies it.
pub fn run_on_one_number(edit search: Search<Unruly>, number: Fraction) {
  run_at_once(edit search, () => number)
}

// A step makes one playout, and each of its choices is steered by the weights that the search
// reported, with or without a shortlist. Claims about calls have to stay here, since `stet add`
// can't check one on `step` itself.
pub fn step_once(edit search: Search<Unruly>, edit numbers: List<Fraction>) {
  claim playout.play_out.calls.size == if (old search).is_finished() { 0 } else { 1 }
  claim before Chooser<Int>.choose(_, _, _, _, weights, _, _) {
    identical(weights.to_map(), (old search).weights())
  }

  search.step(() => numbers.pop() else 0.0)
}

// A nudge toward one sequence is at the whole rate, and one toward several gives each an equal
// share.
pub fn nudge_once(
  edit weights: Weights<Int>,
  trail: Trail<Int>,
  sequences: Size,
  rate: LearningRate,
  strength: HintStrength,
) {
  require sequences >= 1
  claim policy.add_up_changes<Int>.calls.size == 1
  claim before policy.add_up_changes<Int>(_, _, _, _, share, _) {
    identical(share, if sequences == 1 { rate } else { rate / F64(sequences) })
  }

  policy.nudge(edit weights, trail, sequences, rate, strength)
}
