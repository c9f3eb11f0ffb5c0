// Checks that starting weights which play never reaches change nothing, and don't slow a search.
import random
import rollout { Problem, Search, Sequence, Settings }

// Walks 50 steps from (0, 0), each east, west, north or south, and scores how far east it ends.
data Hike {}
data Spot { x: Int, y: Int, steps: Int }
type Weights = Map<(Int, Int, Int), F64>

Hike is Problem {
  fn start(self) -> Spot { Spot { x: 0, y: 0, steps: 0 } }

  fn legal_moves(self, at: Spot) -> List<Int> {
    if at.steps < 50 { [0, 1, 2, 3] } else { [] }
  }

  fn play(self, edit at: Spot, way: Int) {
    at.x += Int(way == 0) - Int(way == 1)
    at.y += Int(way == 2) - Int(way == 3)
    at.steps += 1
  }

  fn key(self, at: Spot, way: Int) -> (Int, Int, Int) { (at.x, at.y, way) }
  fn score(self, at: Spot) -> Int { at.x }
}

// Favors east in each cell whose x and y are both from -reach to reach - 1.
fn eastward(reach: Int) -> Weights {
  var weights = Weights()
  for x in -reach..reach {
    for y in -reach..reach {
      for way in 0..4 {
        weights[(x, y, way)] = if way == 0 { 0.5 } else { 0.0 }
      }
    }
  }

  weights
}

// Finishes the search, after a number of pauses, and returns how long that took.
fn time_to_finish(edit search: Search<Hike>) -> Duration {
  var rng = random.new(1)
  start = Clock.monotonic()
  for _ in 0..500 {
    search.step(() => rng.float())
    if search.best()?.moves != search.leaders()[0].moves {
      panic("the best isn't the first leader")
    }
  }

  _ = search.run(() => rng.float())
  Clock.monotonic() - start
}

fn compare(name: Str, take small: Search<Hike>, take large: Search<Hike>) {
  given = copy large.weights()
  (small_time, large_time) = (time_to_finish(edit small), time_to_finish(edit large))
  Console.print("{name}: {small_time} from 40,000 weights, and {large_time} from 4,000,000")

  // This leaves room for a busy machine.
  if large_time > small_time * 3 + 1s { panic("the unreached weights slowed it") }
  if large.leaders() != small.leaders() { panic("the leaders differ") }
  (learned, all) = (small.weights(), large.weights())
  if learned.size != 40_000 or all.size != 4_000_000 { panic("a weight was added or lost") }
  for key, weight in given {
    if all[key] != (learned.get(key) else weight) { panic("a weight differs") }
  }
}

fn main() {
  (small, large) = (eastward(50), eastward(500))
  four_levels = Settings { levels: 4, rounds: 10 }
  compare(
    "the plain search",
    Search.from_weights(Hike {}, small, four_levels),
    Search.from_weights(Hike {}, large, four_levels),
  )

  var rng = random.new(1)
  for (levels, rounds) in [(1, 2000), (2, 45), (3, 13), (6, 4), (11, 2), (20, 1)] {
    settings = Settings {
      levels,
      rounds,
      leaders: 1 + rng.below(5),
      learn_from: if rng.below(2) == 0 { :best } else { :all_leaders },
      shortlist: 2 + rng.below(3),
    }

    plans = List.filled_by(rng.below(3), _ => {
      moves = List.filled_by(50, _ => rng.below(4))
      Sequence<Hike> { score: moves.sum(way => Int(way == 0) - Int(way == 1)), moves }
    })

    compare(
      "{settings}, from {plans.size} sequences",
      Search.from_sequences(Hike {}, plans, settings, copy small),
      Search.from_sequences(Hike {}, plans, settings, copy large),
    )
  }
}
