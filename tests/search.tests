import random
import rollout { Search, Settings, replay }
import ./puzzles { Knapsack, Lock, Lottery, picnic }

const code: List<Int> = [3, 1, 4, 1, 5, 9, 2, 6, 5, 3]

test "it learns its way to one sequence in ten billion" {
  var search = Search(Lock { code }, Settings { rounds: 50 }), rng = random.new(each(1, 2, 3))
  best = search.run(() => rng.float())
  expect best.moves == code and best.score == 10

  // The weights alone spell the code.
  digits = List.filled_by(10, digit => digit)
  for at, right in code {
    expect digits.max_by(digit => search.weights()[(at, digit)]) == right
  }
}

test "at a rate of 0 it learns nothing" {
  settings = Settings { rounds: 50, learning_rate: 0.0 }
  var search = Search(Lock { code }, settings), rng = random.new(1)
  expect search.run(() => rng.float()).score < 8
  expect search.weights().all((_, weight) => weight == 0.0)
}

test "it makes rounds^levels playouts" {
  (levels, rounds) = (each(1..=4), each(1..=3))
  var search = Search(Lottery { prizes: [1.0, 2.0] }, Settings { levels, rounds }), draws = 0
  _ = search.run(() => {
    draws += 1
    0.5
  })

  expect draws == rounds.pow(levels)
}

test "the runners-up are kept, and all of them replay" {
  var search = Search(picnic(), Settings { rounds: 20, leaders: 3 }), rng = random.new(1)
  best = search.run(() => rng.float())
  leaders = search.leaders()
  expect leaders[0] == best
  expect leaders.map(leader => leader.score) == [46, 46, 43]
  expect leaders.all(leader => replay(picnic(), leader.moves) == leader.score)
}

test "a problem with no moves has one sequence, which is empty" {
  var search = Search(Knapsack { capacity: 1, items: [] }, Settings { rounds: 2 })
  expect search.run(() => panic("there's nothing to choose")).moves.is_empty()
  expect search.leaders().size == 1 and search.weights().is_empty()
}

test "a search can start from the weights that another one learned" {
  var first = Search(Lock { code }, Settings { rounds: 50 }), rng = random.new(1)
  _ = first.run(() => rng.float())

  var second =
    Search.from_weights(Lock { code }, first.weights(), Settings { levels: 1, rounds: 5 })
  expect second.weights() == first.weights()
  expect second.run(() => rng.float()).moves == code
}
