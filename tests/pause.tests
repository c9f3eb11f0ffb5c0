import random
import rollout { Fraction, LearnFrom, ScoreIsNan, Search, Settings, replay }
import ./helpers { Few }
import ./puzzles { Knapsack, Lottery, picnic }

const settings = Settings { levels: 3, rounds: 3, leaders: 2 }

test "before the first playout there's nothing to report" {
  search = Search(picnic())
  expect search.best() is none and search.leaders().is_empty() and search.weights().is_empty()
  expect search.playouts == 0 and not search.is_finished()
}

test "pausing changes nothing, and a copy carries on by itself" (
  knapsack: Knapsack,
  seed: u32,
  steps: u8,
) {
  var whole = Search(knapsack, settings), whole_rng = random.new(seed)
  best = whole.run(() => whole_rng.float())

  var paused = Search(knapsack, settings), rng = random.new(seed)
  for _ in 0..steps % 30 { paused.step(() => rng.float()) }
  var fork = copy paused
  _ = fork.run(() => 0.5)

  expect paused.run(() => rng.float()) == best
  expect paused.leaders() == whole.leaders() and paused.weights() == whole.weights()
}

test "run draws the same numbers as steps do, and leaves the same search, from any pause" (
  knapsack: Knapsack,
  levels: Few,
  rounds: Few,
  learn_from: LearnFrom,
  shortlist: Few?,
  seed: u32,
) {
  start = Search(knapsack, Settings { levels, rounds, leaders: 2, learn_from, shortlist })
  var stepped = copy start, rng = random.new(seed), pauses = [(start, rng)].list()
  while not stepped.is_finished() {
    stepped.step(() => rng.float())
    pauses.push((stepped, rng))
  }

  next = rng.next()
  for (paused, paused_rng) in pauses {
    var search = copy paused, search_rng = copy paused_rng
    expect search.run(() => search_rng.float()) == stepped.best()
    expect search.playouts == stepped.playouts and search_rng.next() == next
    expect search.leaders() == stepped.leaders() and search.weights() == stepped.weights()
  }
}

test "run stops at a NaN just where steps do" (numbers: List<Fraction>) {
  var stepped = Search(Lottery { prizes: [1.0, 2.0, 3.0, 0.0 / 0.0] }, settings)
  var search = copy stepped, for_steps = copy numbers, for_run = copy numbers
  while not stepped.is_finished() {
    stepped.step(() => for_steps.pop() else 0.0) catch _ { break }
  }

  expect (search.run(() => for_run.pop() else 0.0) succeeds) == stepped.is_finished()
  expect for_run == for_steps and search.playouts == stepped.playouts
  expect search.leaders() == stepped.leaders() and search.weights() == stepped.weights()
}

test "at every pause the best replays, and is no worse than before" (
  knapsack: Knapsack,
  seed: u32,
) {
  var search = Search(knapsack, settings), rng = random.new(seed), record = Int.min_value()
  for made in 1..=27 {
    search.step(() => rng.float())
    best = search.best() else panic("a playout has been made")
    expect replay(knapsack, best.moves) == best.score and best.score >= record
    expect search.playouts == made and search.is_finished() == (made == 27)
    record = best.score
  }
}

test "a record counts at once, before the top level hears of it" {
  var search = Search(Lottery { prizes: [1.0, 9.0] }, settings)
  for _ in 0..10 { search.step(() => 0.0) }
  expect search.best()?.score == 1.0
  search.step(() => 0.999_999_999)
  expect search.best()?.score == 9.0
}

test "a finished search makes no more playouts" {
  var search = Search(picnic(), settings)
  best = search.run(() => 0.5)
  search.step(() => panic("it has finished"))
  expect search.run(() => panic("it has finished")) == best and search.playouts == 27
}

test "a playout that scores NaN is refused, and the search can go on" {
  var search = Search(Lottery { prizes: [1.0, 0.0 / 0.0] }, settings)
  search.step(() => 0.0)
  weights = copy search.weights()
  expect search.run(() => 0.99) fails ScoreIsNan {}
  expect search.playouts == 1 and search.weights() == weights
  expect search.run(() => 0.0).score == 1.0
}
