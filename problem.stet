// What a user supplies, and what it means for a sequence of moves to solve it.

part proofs/replaying

import ./policy { Hint }

// A one-player problem that's scored after its last move. The value holds what never changes, such
// as a table of distances, and a State holds what moves change.
//
// No member can use a port, so the same moves always lead to the same score.
pub trait Problem: Owned {
  type State: Copy + Owned

  // A move has to equal itself, so it mustn't hold a NaN. Equal moves count as the same move.
  type Move: Equal + Copy + Owned

  // Moves with the same key share one weight, wherever they come up.
  type Key: Key + Copy + Owned

  // Higher is better. This may be an Int, a float, or a tuple whose later parts break ties.
  type Score: Ordered + Copy + Owned

  start(self) -> Self.State uses nothing

  // Play ends when this is empty, which has to happen whichever moves are chosen.
  legal_moves(self, state: Self.State) -> List<Self.Move> uses nothing

  // This is only called with a move that equals one of the state's legal moves.
  play(self, edit state: Self.State, move: Self.Move) uses nothing

  // The state is the one before the move.
  key(self, state: Self.State, move: Self.Move) -> Self.Key uses nothing

  // How promising the move looks in the state before it, where higher is better. This is only
  // called on a state that has more than one legal move.
  //
  // If this were named `hint`, a problem with its own method of that name would no longer build.
  move_hint(self, _state: Self.State, _move: Self.Move) -> Hint uses nothing { 0.0 }

  // This is only called on a state that has no legal moves.
  score(self, state: Self.State) -> Self.Score uses nothing
}

// Why some moves have no score. An illegal move is given by its index.
pub type ReplayError = illegal_move(Int) | unfinished

ReplayError is Shown {
  fn text(self) -> Text {
    match self {
      :illegal_move(index) => "the move at index {index} isn't legal"
      :unfinished => "there are still legal moves after the last one"
    }
  }
}

pub fn replay<P: Problem>(problem: P, moves: [P.Move]) -> P.Score fails ReplayError {
  claim succeeds == is_complete(problem, moves)
  claim if succeeds {
    identical(result, problem.score(state_after(problem, moves)))
  }

  var state = problem.start()
  for index, move in moves {
    invariant identical(state, state_after(problem, moves[..index]))
      and is_legal(problem, moves[..index])

    // Our own problems can do without this, but README.md's van can't.
    proof legal_moves_begin_legally(problem, moves, index + 1)
    if not problem.legal_moves(state).has(move) { fail :illegal_move(index) }
    problem.play(edit state, move)
  }

  if not problem.legal_moves(state).is_empty() { fail :unfinished }
  problem.score(state)
}

// Whether the moves are legal, end the play, and earn exactly this score.
pub spec fn earns<P: Problem>(problem: P, moves: [P.Move], score: P.Score) -> Bool {
  is_complete(problem, moves) and score == problem.score(state_after(problem, moves))
}

pub spec fn is_complete<P: Problem>(problem: P, moves: [P.Move]) -> Bool {
  is_legal(problem, moves) and problem.legal_moves(state_after(problem, moves)).is_empty()
}

pub spec fn is_legal<P: Problem>(problem: P, moves: [P.Move]) -> Bool {
  last = moves.last() else return true
  earlier = moves[..moves.size - 1]
  is_legal(problem, earlier) and problem.legal_moves(state_after(problem, earlier)).has(last)
}

pub spec fn state_after<P: Problem>(problem: P, moves: [P.Move]) -> P.State {
  last = moves.last() else return problem.start()
  played(problem, state_after(problem, moves[..moves.size - 1]), last)
}

// A claim can't make a call that edits its argument, so it calls this.
fn played<P: Problem>(problem: P, state: P.State, move: P.Move) -> P.State {
  var next = copy state
  problem.play(edit next, move)
  next
}
