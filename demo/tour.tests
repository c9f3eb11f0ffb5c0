import random
import rollout { Search, Settings, replay }

test "a tour's length includes the way back" {
  expect replay(Tour.grid(2), [1, 3, 2]) == -4.0
  expect replay(Tour.grid(2), [1, 3]) fails :unfinished
}

test "the search finds a shortest tour of a small grid" {
  var search = Search(Tour.grid(4), Settings { levels: 3, rounds: 30 }), rng = random.new(1)
  expect search.run(() => rng.float()).score == -16.0
}
