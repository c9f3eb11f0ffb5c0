// How a round learns about a key that a sequence plays more than once.
import random
import rollout { LearnFrom, Problem, Search, Settings }
import ./puzzles { Lock }

// The figures are from the package as it was before it divided any change.
test "a search that never plays a key twice learns as the usual algorithm does, to the last digit" {
  (learn_from, moves, weight) = each(
    (LearnFrom.best, [3, 1, 4, 9, 3, 9], 1.1757026700980027),
    (LearnFrom.all_leaders, [3, 6, 4, 1, 5, 9], 2.860420306176025),
  )

  settings = Settings { rounds: 7, leaders: 3, learn_from }
  var search = Search(Lock { code: [3, 1, 4, 1, 5, 9] }, settings), rng = random.new(1)
  best = search.run(() => rng.float())
  expect (best.moves, search.weights()[(0, 3)]) == (moves, weight)
}

// Give equal jobs, one at a time, to machines that each take some minutes for one. The key is the
// machine, and the sooner the last one finishes the better.
data Workshop { jobs: Int, minutes: [Int; 4] }

Workshop is Problem {
  fn start(self) -> [Int; 4] { [0; 4] }

  fn legal_moves(self, given: [Int; 4]) -> List<Int> {
    if given.sum() < @jobs { [0, 1, 2, 3] } else { [] }
  }

  fn play(self, edit given: [Int; 4], machine: Int) { given[machine] += 1 }
  fn key(self, _given: [Int; 4], machine: Int) -> Int { machine }

  fn score(self, given: [Int; 4]) -> Int {
    var last = 0
    for machine, jobs in given { last = max(last, jobs * @minutes[machine]) }
    -last
  }
}

test "240 jobs on four machines take 125 minutes at most, where the best plan takes 120" {
  var search = Search(Workshop { jobs: 240, minutes: [6, 3, 2, 1] })
  var rng = random.new(each(1, 2, 3))
  expect search.run(() => rng.float()).score >= -125
}

// Choose 0 or 1 some number of times, and then play any forced moves, which are 1s. The key is the
// digit, and the score is minus the distance from a number of ones.
data Digits { choices: Int, forced: Int = 0, target: Int }
data Tally { moves: Int = 0, ones: Int = 0 }

Digits is Problem {
  fn start(self) -> Tally { Tally {} }

  fn legal_moves(self, tally: Tally) -> List<Int> {
    if tally.moves < @choices {
      [0, 1]
    } else if tally.moves < @choices + @forced {
      [1]
    } else {
      []
    }
  }

  fn play(self, edit tally: Tally, digit: Int) {
    tally = Tally { moves: tally.moves + 1, ones: tally.ones + digit }
  }

  fn key(self, _tally: Tally, digit: Int) -> Int { digit }
  fn score(self, tally: Tally) -> Int { -(tally.ones - @target).abs() }
}

test "it learns to play about 300 ones in 400 digits" {
  var search = Search(Digits { choices: 400, target: 300 }), rng = random.new(each(1, 2, 3))
  expect search.run(() => rng.float()).score >= -2

  chance_of_one = 1.0 / (1.0 + (search.weights()[0] - search.weights()[1]).exp())
  expect 0.7 <= chance_of_one <= 0.8
}
