import random
import rollout { Search, Settings, replay }

test "a tour's length includes the way back" {
  expect replay(Tour.grid(2), [1, 3, 2]) == -4.0
  expect replay(Tour.grid(2), [1, 3]) fails :unfinished
}

test "the search finds a shortest tour of a small grid, even without its hints" {
  settings = Settings { levels: 3, rounds: 30, hint_strength: 0.0 }
  var search = Search(Tour.grid(4), settings), rng = random.new(1)
  expect search.run(() => rng.float()).score == -16.0
}

test "the hints favor the nearest stop" {
  var search = Search(Tour.grid(3), Settings { rounds: 1, shortlist: 1 })
  expect search.run(() => 0.5).moves == [1, 2, 5, 4, 3, 6, 7, 8]
}
