// What a user supplies, and what it means for a sequence of moves to solve it.

// A one-player problem that's scored after its last move. The value holds what never changes, such
// as a table of distances, and a State holds what moves change.
//
// No member can use a port, so the same moves always lead to the same score.
pub trait Problem: Owned {
  type State: Owned

  // A move has to equal itself, so it mustn't hold a NaN.
  type Move: Equal + Copy + Owned

  // Moves with the same key share one weight, wherever they come up.
  type Key: Key + Copy + Owned

  // Higher is better. This may be an Int, a float, or a tuple whose later parts break ties.
  type Score: Ordered + Copy + Owned

  start(self) -> Self.State uses nothing

  // Play ends when this is empty, which has to happen whichever moves are chosen.
  legal_moves(self, state: Self.State) -> List<Self.Move> uses nothing

  // This is only called with one of the state's legal moves.
  play(self, edit state: Self.State, move: Self.Move) uses nothing

  // The state is the one before the move.
  key(self, state: Self.State, move: Self.Move) -> Self.Key uses nothing

  // This is only called on a state that has no legal moves.
  score(self, state: Self.State) -> Self.Score uses nothing
}

// Why some moves have no score. An illegal move is given by its index.
pub type ReplayError = illegal_move(Int) | unfinished

ReplayError is Shown {
  fn text(self) -> Text {
    match self {
      :illegal_move(index) => "the move at index {index} isn't legal"
      :unfinished => "there are still legal moves after the last one"
    }
  }
}

pub fn replay<P: Problem>(problem: P, moves: [P.Move]) -> P.Score fails ReplayError {
  var state = problem.start()
  for index, move in moves {
    if not problem.legal_moves(state).has(move) { fail :illegal_move(index) }
    problem.play(edit state, move)
  }

  if not problem.legal_moves(state).is_empty() { fail :unfinished }
  problem.score(state)
}
