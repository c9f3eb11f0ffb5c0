// Finds high-scoring move sequences for one-player problems, by nested rollout policy adaptation.

pub module

import ./problem as problems

pub trait Problem = problems.Problem
pub type ReplayError = problems.ReplayError

// Plays the moves from the start, and returns their score. It fails unless each of them is legal
// and play ends with the last one.
pub fn replay<P: Problem>(problem: P, moves: [P.Move]) -> P.Score fails ReplayError {
  problems.replay(problem, moves)
}
