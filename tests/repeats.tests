// How a round learns about a key that a sequence plays more than once.
import random
import rollout { Fraction, LearnFrom, Problem, Search, Sequence, Settings, replay }
import ./helpers { once, searched, weighs }
import ./puzzles { Lock }

// The figures are from the package as it was before it divided any change.
test "a search that never plays a key twice learns as the usual algorithm does, to the last digit" {
  (learn_from, moves, weight) = each(
    (LearnFrom.best, [3, 1, 4, 9, 3, 9], 1.1757026700980027),
    (LearnFrom.all_leaders, [3, 6, 4, 1, 5, 9], 2.860420306176025),
  )

  settings = Settings { rounds: 7, leaders: 3, learn_from }
  var search = Search(Lock { code: [3, 1, 4, 1, 5, 9] }, settings), rng = random.new(1)
  best = search.run(() => rng.float())
  expect (best.moves, search.weights()[(0, 3)]) == (moves, weight)
}

// Give equal jobs, one at a time, to machines that each take some minutes for one. The key is the
// machine, and the sooner the last one finishes the better.
data Workshop { jobs: Int, minutes: [Int; 4] }

Workshop is Problem {
  fn start(self) -> [Int; 4] { [0; 4] }

  fn legal_moves(self, given: [Int; 4]) -> List<Int> {
    if given.sum() < @jobs { [0, 1, 2, 3] } else { [] }
  }

  fn play(self, edit given: [Int; 4], machine: Int) { given[machine] += 1 }
  fn key(self, _given: [Int; 4], machine: Int) -> Int { machine }

  fn score(self, given: [Int; 4]) -> Int {
    var last = 0
    for machine, jobs in given { last = max(last, jobs * @minutes[machine]) }
    -last
  }
}

test "240 jobs on four machines take 125 minutes at most, where the best plan takes 120" {
  var search = Search(Workshop { jobs: 240, minutes: [6, 3, 2, 1] })
  var rng = random.new(each(1, 2, 3))
  expect search.run(() => rng.float()).score >= -125
}

test "a starting plan that leaves machines idle doesn't freeze the search" {
  (settings, moves) = each(
    (Settings { levels: 1, rounds: 10_000 }, List.filled(240, 3)),
    (Settings { levels: 2, rounds: 20 }, List.filled(80, 2) + List.filled(160, 3)),
  )

  workshop = Workshop { jobs: 240, minutes: [6, 3, 2, 1] }
  plan = Sequence<Workshop> { score: replay(workshop, moves), moves }
  var search = Search.from_sequences(workshop, [plan], settings), rng = random.new(each(1, 2, 3))
  expect search.run(() => rng.float()).score >= -125
}

// Choose 0 or 1 some number of times, and then play any forced moves, which are 1s. The score is
// minus the distance from a number of ones.
data Digits { choices: Int, forced: Int = 0, target: Int, keys: Keys = :by_digit }
data Tally { moves: Int = 0, ones: Int = 0 }

// With `shared_zero`, each position's 1 has that position as its key, and every 0 has the key -1.
type Keys = by_digit | by_position_and_digit | shared_zero

Digits is Problem {
  fn start(self) -> Tally { Tally {} }

  fn legal_moves(self, tally: Tally) -> List<Int> {
    if tally.moves < @choices {
      [0, 1]
    } else if tally.moves < @choices + @forced {
      [1]
    } else {
      []
    }
  }

  fn play(self, edit tally: Tally, digit: Int) {
    tally = Tally { moves: tally.moves + 1, ones: tally.ones + digit }
  }

  fn key(self, tally: Tally, digit: Int) -> Int {
    match @keys {
      :by_digit => digit
      :by_position_and_digit => 10 * tally.moves + digit
      :shared_zero => if digit == 0 { -1 } else { tally.moves }
    }
  }

  fn score(self, tally: Tally) -> Int { -(tally.ones - @target).abs() }
}

test "it learns to play about 300 ones in 400 digits" {
  var search = Search(Digits { choices: 400, target: 300 }), rng = random.new(each(1, 2, 3))
  expect search.run(() => rng.float()).score >= -2

  chance_of_one = 1.0 / (1.0 + (search.weights()[0] - search.weights()[1]).exp())
  expect 0.7 <= chance_of_one <= 0.8
}

const four_digits = Digits { choices: 4, target: 4 }

test "a key's change is divided by the number of times that it was played" {
  weights = searched(four_digits, [0.9, 0.9, 0.9, 0.1]).weights
  expect weighs(weights, [(1, 1.0 / 3.0), (0, -1.0)])
}

test "where a key was repeated, one that was only passed over falls by just the rate" {
  weights = searched(four_digits, [0.9, 0.9, 0.9, 0.9]).weights
  expect weighs(weights, [(1, 0.5), (0, -1.0)])

  slower =
    searched(four_digits, [0.9, 0.9, 0.9, 0.9], Settings { ..once, learning_rate: 0.5 }).weights
  expect weighs(slower, [(1, 0.25), (0, -0.5)])
}

test "a fall is divided before it's limited" {
  // Key 0 is played twice, so its fall of 1.5 or 4 is halved.
  (choices, rise, fall) = each((7, 1.5 / 5.0, -0.75), (12, 4.0 / 10.0, -1.0))
  numbers: List<Fraction> = List.filled_by(choices, at => if at < 2 { 0.1 } else { 0.9 })
  weights = searched(Digits { choices, target: choices }, numbers).weights
  expect weighs(weights, [(1, rise), (0, fall)])
}

test "a loss is divided just as a gain is" {
  weights = searched(Digits { choices: 6, target: 6 }, [0.9, 0.1, 0.9, 0.9, 0.1, 0.9]).weights
  expect weighs(weights, [(1, 1.0 / 4.0), (0, -1.0 / 2.0)])
}

test "forced moves don't count as plays of their key" {
  weights = searched(Digits { choices: 4, forced: 3, target: 7 }, [0.9, 0.9, 0.9, 0.9]).weights
  expect weighs(weights, [(1, 0.5), (0, -1.0)])
}

test "keys that were played once change in full" {
  problem = Digits { ..four_digits, keys: :by_position_and_digit }
  weights = searched(problem, [0.9, 0.9, 0.9, 0.1]).weights
  (played, passed_over) = ([1, 11, 21, 30], [0, 10, 20, 31])
  expect weighs(weights, played.map(key => (key, 0.5)) + passed_over.map(key => (key, -0.5)))
}

test "where no key was repeated, a weight can fall by more than the rate" {
  problem = Digits { ..four_digits, keys: :shared_zero }
  settings = Settings { ..once, learn_from: each(LearnFrom.all) }
  weights = searched(problem, [0.9, 0.9, 0.9, 0.9], settings).weights
  expect weighs(weights, [(0, 0.5), (1, 0.5), (2, 0.5), (3, 0.5), (-1, -2.0)])
}

const once_from_all = Settings { ..once, learn_from: :all_leaders }

test "with all leaders, a fall stops at the whole rate, and not at a leader's share" {
  ones = Sequence<Digits> { score: 0, moves: [1, 1, 1, 1] }
  weights = searched(four_digits, [0.9, 0.9, 0.9, 0.1], once_from_all, given: [ones]).weights
  expect weighs(weights, [(1, 3.0 / 7.0), (0, -1.0)])
}

test "with all leaders, a fall isn't limited unless some key's mean number of plays is over 1" {
  ones = Sequence<Digits> { score: 0, moves: List.filled(8, 1) }
  problem = Digits { choices: 8, target: 8, keys: :shared_zero }

  // The other leader plays the shared key twice or three times, for a mean of 1 or 1.5.
  (zeros, weight) = each((2, -3.0), (3, -1.0))
  numbers: List<Fraction> = List.filled_by(8, at => if at < zeros { 0.1 } else { 0.9 })
  weights = searched(problem, numbers, once_from_all, given: [ones]).weights
  keys_of_ones = List.filled_by(8, at => (at, if at < zeros { 0.0 } else { 0.5 }))
  expect weighs(weights, keys_of_ones + [(-1, weight)])
}

const twice_from_all = Settings { ..once_from_all, rounds: 2 }

test "with all leaders, a change is divided by their mean number of plays" {
  // There's room for four leaders, but only two are held.
  weights = searched(four_digits, [0.9, 0.9, 0.1, 0.1, 0.9, 0.9, 0.9, 0.9], twice_from_all).weights
  expect weighs(weights, [(1, 1.0 / 3.0), (0, -1.0)])
}

test "the mean number of plays needn't be whole" {
  weights = searched(four_digits, [0.9, 0.9, 0.1, 0.1, 0.9, 0.9, 0.9, 0.1], twice_from_all).weights
  expect weighs(weights, [(1, 0.5 / 2.5), (0, -0.5 / 1.5)])
}
