// How a round learns about a key that a sequence plays more than once.
import random
import rollout { LearnFrom, Search, Settings }
import ./puzzles { Lock }

// The figures are from the package as it was before it divided any change.
test "a search that never plays a key twice learns as the usual algorithm does, to the last digit" {
  (learn_from, moves, weight) = each(
    (LearnFrom.best, [3, 1, 4, 9, 3, 9], 1.1757026700980027),
    (LearnFrom.all_leaders, [3, 6, 4, 1, 5, 9], 2.860420306176025),
  )

  settings = Settings { rounds: 7, leaders: 3, learn_from }
  var search = Search(Lock { code: [3, 1, 4, 1, 5, 9] }, settings), rng = random.new(1)
  best = search.run(() => rng.float())
  expect (best.moves, search.weights()[(0, 3)]) == (moves, weight)
}
