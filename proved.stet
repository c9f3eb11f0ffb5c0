// This file is only here for its proofs. It has no `pub module` line, so users can't import it.
import random
import ./policy { Chooser }
import ./rollout { Fraction, Problem, Search, Sequence, Settings }

// The prover's own sample problem has tame moves and scores. This one has floats for both, so a
// move or either part of a score can be NaN, and equal moves can play differently. Nothing is known
// about its rules.
pub data Unruly {
  moves_after: fn([F64]) -> List<F64>,
  key_after: fn([F64], F64) -> Int,
  score_after: fn([F64]) -> (F64, F64),
}

pub Unruly is Problem {
  fn start(self) -> List<F64> { [] }
  fn legal_moves(self, played: List<F64>) -> List<F64> { @moves_after(played) }
  fn play(self, edit played: List<F64>, move: F64) { played.push(move) }
  fn key(self, played: List<F64>, move: F64) -> Int { @key_after(played, move) }
  fn score(self, played: List<F64>) -> (F64, F64) { @score_after(played) }
}

// Calls every public function, so that each one's claims are proved for such a problem.
pub fn use_everything(
  problem: Unruly,
  weights: Map<Int, F64>?,
  settings: Settings,
  edit rng: random.Rng,
) -> List<Sequence<Unruly>> {
  var search = if weights is some(start) {
    Search.from_weights(problem, start, settings)
  } else {
    Search(problem, settings)
  }

  search.step(() => rng.float())
  if search.best() is some(best) { _ = rollout.replay(problem, best.moves) }
  _ = search.run(() => rng.float())
  search.leaders()
}

// `run` does just what `step` would if it were called until the end, from any point in a search. So
// it can't matter how many steps come first.
fn run_at_once(edit search: Search<Unruly>, random: pure fn() -> Fraction) {
  claim same as step_to_the_end

  _ = search.run(random)
}

fn step_to_the_end(edit search: Search<Unruly>, random: pure fn() -> Fraction) {
  while not search.is_finished() { search.step(random) }
}

// `same as` can't compare functions whose closure edits something, as a generator's does. So that
// proof is for a random number that can be any one, but never changes. tests/pause.tests varies it.
pub fn run_on_one_number(edit search: Search<Unruly>, number: Fraction) {
  run_at_once(edit search, () => number)
}

// Each choice is steered by the weights that the search reports. A claim can only read that
// argument for a problem that it names, so this one can't go on `step`.
pub fn step_once(edit search: Search<Unruly>, edit rng: random.Rng) {
  claim before Chooser<Int>.choose<F64>(_, _, _, weights, _) {
    identical(weights, (old search).weights())
  }

  search.step(() => rng.float())
}
