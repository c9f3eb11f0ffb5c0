// Which moves a shortlist leaves as options.
import random
import rollout { Search, Settings, replay }
import ./helpers { ln_3, once, searched, weighs }
import ./puzzles { Menu, Spelling, Trip }

test "the options are the moves with the highest hints, in their order, and ties go to the earlier" {
  menu = Menu { courses: [[1.0, 5.0, 1.0, 0.0, 1.0]] }
  (number, dish) = each((0.1, 0), (0.5, 1), (0.9, 2))
  outcome =
    searched(menu, [number], Settings { ..once, hint_strength: 0.0, shortlist: 3 }, [(4, 100.0)])
  expect outcome.moves == [dish]
  options = List.filled_by(3, key => (key, if key == dish { 2.0 / 3.0 } else { -1.0 / 3.0 }))
  expect weighs(outcome.weights, options + [(4, 100.0)])
  expect outcome.weights[4] == 100.0
  expect replay(menu, [3]) == 3
}

test "the hints steer play and learning among the options" {
  menu = Menu { courses: [[0.0, ln_3, -0.001]] }
  outcome = searched(menu, [0.2], Settings { ..once, shortlist: 2 })
  expect outcome.moves == [0] and weighs(outcome.weights, [(0, 0.75), (1, -0.75)])
}

test "if all of the hints tie, the first moves get the places" {
  menu = Menu { courses: [each([0.0, 0.0, 0.0], [-0.0, -0.0, 0.0], [1e100, 1e100, 1e100])] }
  outcome = searched(menu, [0.99], Settings { ..once, shortlist: 2 })
  expect outcome.moves == [1] and weighs(outcome.weights, [(0, -0.5), (1, 0.5)])
}

test "a move that's listed twice can take two places, and the choice between them isn't forced" {
  outcome = searched(Spelling { racks: ["aab"] }, [0.9], Settings { ..once, shortlist: 2 })
  expect outcome.moves == ['a'] and outcome.weights == Map.of_pairs([('a', 0.0)])
}

test "a shortlist with room for every move changes nothing" {
  menu = Menu { courses: [[0.5, -1.0, 2.0], [1.0, 0.0]] }
  settings = Settings { ..once, shortlist: each(3, 4, Int.max_value()) }
  expect searched(menu, [0.2, 0.9], settings) == searched(menu, [0.2, 0.9])
}

test "a shortlist of 1 gives greedy play, which draws no number and learns nothing" {
  var search = Search(Trip { stops: 60 }, Settings { rounds: 3, shortlist: 1 })
  best = search.run(() => panic("every move is forced"))
  expect search.playouts == 9 and search.leaders() == [best] and search.weights().is_empty()
  expect (-best.score).to_fixed(3) == "825.386"
}

test "hints find a trip of 60 stops that's under 720 long, with or without a shortlist" {
  set_time_limit(120s)
  settings = Settings { hint_strength: 0.4, shortlist: each(none, some(5)) }
  var search = Search(Trip { stops: 60 }, settings), rng = random.new(each(1, 2, 3))
  expect -search.run(() => rng.float()).score < 720.0
}
