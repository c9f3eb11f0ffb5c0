// Moves whose == doesn't tell the whole story.
import rollout { Problem, Search, Settings, replay }

// One move, which scores 1 / move. So 0.0 and -0.0 are equal, and play differently.
data Reciprocal { divisors: List<F64> }

Reciprocal is Problem {
  fn start(self) -> F64? { none }

  fn legal_moves(self, divisor: F64?) -> List<F64> {
    if divisor is none { @divisors } else { [] }
  }

  fn play(self, edit divisor: F64?, move: F64) { divisor = move }
  fn key(self, _divisor: F64?, move: F64) -> u64 { move.bits() }
  fn score(self, divisor: F64?) -> F64 { 1.0 / (divisor else panic("play hasn't ended")) }
}

test "of two sequences with equal moves, only the one that scores more is a leader" {
  problem = Reciprocal { divisors: [0.0, -0.0, 1.0] }
  (levels, rounds) = each((1, 3), (2, 2), (3, 2))
  var search = Search(problem, Settings { levels, rounds, learning_rate: 0.0 })
  for number in each([0.1, 0.5, 0.9], [0.5, 0.1, 0.9], [0.9, 0.1, 0.5], [0.9, 0.5, 0.1]) {
    search.step(() => number)
  }

  expect search.leaders().map(leader => leader.score) == [F64.infinity(), 1.0]
  expect search.leaders().all(leader => replay(problem, leader.moves) == leader.score)
}
