// Plays one sequence from the start to the end, at random or by moves that are given.

import ./options { Options, hints_of }
import ./policy { Chooser, Count, Fraction, HintStrength, Trail, Weights }
import ./problem { Problem, earns, is_complete, is_legal, state_after }
import ./shortlist { count_ahead }

// Moves that play a problem to its end, and what they score.
pub data Sequence<P: Problem> { score: P.Score, moves: List<P.Move> }

pub type Playout<P: Problem> {
  pub readonly sequence: Sequence<P>,
  pub readonly trail: Trail<P.Key>,
}

// Whether neither part holds a NaN, so that it can be ranked and told from others.
pub spec fn Sequence.is_comparable(self) -> Bool { @score == @score and @moves == @moves }

// A NaN is neither better nor worse than any other score, so a leader that had one would stay.
pub data ScoreIsNan {}

ScoreIsNan is Shown {
  fn text(self) -> Text { "a sequence's score isn't a number" }
}

pub fn play_out<P: Problem>(
  problem: P,
  weights: Weights<P.Key>,
  random: fn() -> Fraction,
  strength: HintStrength,
  shortlist: Count?,
) -> Playout<P> fails ScoreIsNan {
  claim if succeeds { result.sequence.is_comparable() }
  claim if succeeds { earns(problem, result.sequence.moves, result.sequence.score) }
  claim if succeeds {
    keeps_to_shortlist(problem, result.sequence.moves, shortlist)
  }

  claim if fails { can_score_nan(problem) }

  var state = problem.start(), moves = List<P.Move>(), chooser = Chooser<P.Key>.new()
  loop {
    invariant identical(state, state_after(problem, moves)) and is_legal(problem, moves)

    // `choose_move` shows that each new move has a place.
    invariant keeps_to_shortlist(problem, moves, shortlist)

    legal = problem.legal_moves(state)
    if legal.is_empty() { break }
    move =
      legal[choose_move(problem, state, legal, edit chooser, weights, random, strength, shortlist)]
    if move != move { move_is_not_itself() }
    problem.play(edit state, move)
    moves.push(move)
  }

  score = problem.score(state)
  if score != score { fail ScoreIsNan {} }
  Playout { sequence: Sequence { score, moves }, trail: chooser.into_trail() }
}

// Returns the index of one of the state's legal moves.
fn choose_move<P: Problem>(
  problem: P,
  state: P.State,
  legal: [P.Move],
  edit chooser: Chooser<P.Key>,
  weights: Weights<P.Key>,
  random: fn() -> Fraction,
  strength: HintStrength,
  shortlist: Count?,
) -> Size {
  require not legal.is_empty()
  claim result < legal.size
  claim has_a_place(problem, state, legal, legal[result], shortlist)

  options = Options<P>.new(problem, state, legal, shortlist)
  chosen = chooser.choose(
    options.count(),
    at => options.key(at),
    at => options.hint(at),
    weights,
    strength,
    random,
  )
  options.index(chosen)
}

// Follows a sequence that was found some other way, so that it can be ranked and learned from just
// as if it had been played.
pub fn retrace<P: Problem>(problem: P, sequence: Sequence<P>, shortlist: Count?) -> Playout<P> {
  claim if earns(problem, sequence.moves, sequence.score) {
    identical(result.sequence.moves, sequence.moves)
      and result.sequence.score == sequence.score
      and result.sequence.is_comparable()
      and earns(problem, result.sequence.moves, result.sequence.score)
  }

  moves = sequence.moves
  if moves != moves { move_is_not_itself() }
  var state = problem.start(), trail = Trail<P.Key>.new()
  for at, move in moves {
    invariant identical(state, state_after(problem, moves[..at]))

    retrace_move(problem, state, move, edit trail, shortlist)
    problem.play(edit state, move)
  }

  // The score that was given is equal to this one, but may be 0.0 where this is -0.0.
  Playout { sequence: Sequence { score: problem.score(state), moves }, trail }
}

// Adds the choice of this move to the trail, unless it's forced or it's off the shortlist.
fn retrace_move<P: Problem>(
  problem: P,
  state: P.State,
  move: P.Move,
  edit trail: Trail<P.Key>,
  shortlist: Count?,
) {
  legal = problem.legal_moves(state)
  options = Options<P>.new(problem, state, legal, shortlist)
  first = options.find(move, _ => true) else return
  _ = trail.add_choice(
    options.count(),
    at => options.key(at),
    at => options.hint(at),
    (keys, _) => {
      // Equal moves can still have different keys, as 0.0 and -0.0 may.
      key = problem.key(state, move)
      options.find(move, at => keys[at] == key) else first
    },
  )
}

// The package's only two panics. They have names so that proved.stet can rule out all others.
pub fn move_is_not_itself() -> never {
  panic("a move doesn't equal itself, so it couldn't be replayed")
}

pub fn too_many_to_count() -> never { panic("a search has made 2^63 playouts") }

// Whether each move has a place on the shortlist of the state that it was played in.
pub spec fn keeps_to_shortlist<P: Problem>(problem: P, moves: [P.Move], shortlist: Count?) -> Bool {
  last = moves.last() else return true
  earlier = moves[..moves.size - 1]
  state = state_after(problem, earlier)
  keeps_to_shortlist(problem, earlier, shortlist)
    and has_a_place(problem, state, problem.legal_moves(state), last, shortlist)
}

// Whether the move is legal, and fewer legal moves are ahead of it than there are places.
spec fn has_a_place<P: Problem>(
  problem: P,
  state: P.State,
  legal: [P.Move],
  move: P.Move,
  shortlist: Count?,
) -> Bool {
  if shortlist is some(places) and places < legal.size {
    hints = hints_of(problem, state, legal)
    any index in 0..legal.size {
      identical(legal[index], move) and count_ahead(hints, index) < places
    }
  } else {
    any other in legal { identical(other, move) }
  }
}

pub spec fn can_score_nan<P: Problem>(problem: P) -> Bool {
  any moves: List<P.Move> { scores_nan(problem, moves) }
}

spec fn scores_nan<P: Problem>(problem: P, moves: [P.Move]) -> Bool {
  if not is_complete(problem, moves) { return false }
  score = problem.score(state_after(problem, moves))
  score != score
}
