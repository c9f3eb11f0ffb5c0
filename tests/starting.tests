// Searches that start from sequences.
import random
import rollout { Problem, Search, Sequence, SequenceError, Settings, WeightIsNotFinite, replay }
import sim
import tasks
import ./helpers { Small, bits_of, ln_3, once, run_on, weighs }
import ./puzzles { Knapsack, Lottery, Spelling, Trip, picnic }

const abc = Spelling { racks: ["abc"], scores: [("a", 1), ("b", 2), ("c", 3)] }

fn Spelling.starting_from(
  self,
  words: [Text],
  settings: Settings = once,
  weights: [(Char, F64)] = [],
) -> Search<Spelling> {
  sequences = words.map(word => Sequence<Spelling> { score: @score(word), moves: word.char_list() })
  Search.from_sequences(self, sequences, settings, Map.of_pairs(weights))
}

fn word_of(sequence: Sequence<Spelling>) -> Text { sequence.moves.map(c => "{c}").join("") }
fn words_of(search: Search<Spelling>) -> List<Text> { search.leaders().map(word_of) }

test "a starting sequence shows at once, isn't a playout, and is learned from when a round ends" {
  var search = abc.starting_from(["c"])
  expect search.best()?.moves == ['c'].list() and words_of(search) == ["c"]
  expect search.weights().is_empty() and search.playouts == 0 and not search.is_finished()

  search.step(() => 0.1)
  expect search.is_finished() and search.playouts == 1 and words_of(search) == ["c", "a"]
  expect weighs(search.weights(), [('a', -1.0 / 3.0), ('b', -1.0 / 3.0), ('c', 2.0 / 3.0)])
}

test "a better playout takes the lead from a starting sequence" {
  var search = abc.starting_from(["a"])
  search.step(() => 0.5)
  expect words_of(search) == ["b", "a"]
  expect weighs(search.weights(), [('a', -1.0 / 3.0), ('b', 2.0 / 3.0), ('c', -1.0 / 3.0)])
}

test "learning from all leaders shares the rate between those that were given and played" {
  var search = abc.starting_from(["a"], Settings { ..once, learn_from: :all_leaders })
  search.step(() => 0.5)
  expect words_of(search) == ["b", "a"]
  expect weighs(search.weights(), [('a', 1.0 / 6.0), ('b', 1.0 / 6.0), ('c', -1.0 / 3.0)])
}

const tied = Spelling { racks: ["abcd"], scores: [("a", 5), ("b", 5), ("c", 5), ("d", 1)] }

test "the best few different ones are kept, and a tie goes to a playout or the first listed" {
  var search = tied.starting_from(["d", "b", "b", "a", "c"], Settings { ..once, leaders: 2 })
  expect words_of(search) == ["b", "a"]
  search.step(() => 0.6)
  expect words_of(search) == ["c", "b"]
}

test "a sequence that's listed twice ranks by its first place" {
  expect words_of(tied.starting_from(["a", "b", "c", "a"])) == ["a", "b", "c"]
  expect words_of(tied.starting_from(["a", "b", "c", "a"], Settings { leaders: 2 })) == ["a", "b"]
}

test "a playout wins a tie at once, before the top level hears of it" {
  var search = tied.starting_from(["a", "b"], Settings { rounds: 2 })
  search.step(() => 0.3)
  expect words_of(search) == ["b", "a"] and search.best()?.moves == ['b'].list()
}

test "a lower level begins with no leaders" {
  var search = abc.starting_from(["c"], Settings { levels: 2, rounds: 2 })
  search.step(() => 0.0)
  expect weighs(search.weights(), [('a', 2.0 / 3.0), ('b', -1.0 / 3.0), ('c', -1.0 / 3.0)])
  search.step(() => 0.0)
  expect weighs(search.weights(), [('a', -1.0 / 3.0), ('b', -1.0 / 3.0), ('c', 2.0 / 3.0)])
  expect word_of(search.run(() => 0.0)) == "c" and search.playouts == 4
  expect weighs(search.weights(), [('a', -0.5452748910), ('b', -0.5452748910), ('c', 1.0905497819)])
}

test "a starting sequence is learned from with the search's hints and weights" {
  pair = Spelling { racks: ["ab"], scores: [("a", 2), ("b", 1)], hints: [('b', ln_3)] }
  var search = pair.starting_from(["a"])
  search.step(() => 0.9)
  expect words_of(search) == ["a", "b"] and weighs(search.weights(), [('a', 0.75), ('b', -0.75)])

  var weighted = pair.starting_from(["a"], weights: [('a', ln_3)])
  expect weighted.weights() == Map.of_pairs([('a', ln_3)])
  weighted.step(() => 0.9)
  expect words_of(weighted) == ["a", "b"]
    and weighs(weighted.weights(), [('a', ln_3 + 0.5), ('b', -0.5)])
}

test "a starting move that's off the shortlist teaches nothing, and the others do" {
  problem = Spelling { racks: ["abc", "xy"], scores: [("cx", 1)], hints: [('a', 2.0), ('b', 1.0)] }
  var search = problem.starting_from(["cx"], Settings { ..once, shortlist: 2 })
  expect word_of(run_on(edit search, [0.1, 0.9])) == "cx"
  expect words_of(search) == ["cx", "ay"] and weighs(search.weights(), [('x', 0.5), ('y', -0.5)])
}

test "a starting move that's off the shortlist doesn't count as a play of its key" {
  problem = Spelling { racks: ["abc", "cd"], scores: [("cc", 1)] }
  var search = problem.starting_from(["cc"], Settings { ..once, shortlist: 2 })
  search.step(() => 0.1)
  expect weighs(search.weights(), [('c', 0.5), ('d', -0.5)])
}

test "a search can start from another's leaders, and is no worse" {
  trip = Trip { stops: 60 }
  var first = Search(trip, Settings { rounds: 30, hint_strength: 0.4 }), rng = random.new(1)
  best = first.run(() => rng.float())

  var second =
    Search.from_sequences(trip, first.leaders(), Settings { rounds: 5, hint_strength: 0.0 })
  expect second.leaders() == first.leaders() and second.leaders().size == 4
  expect second.run(() => rng.float()).score >= best.score and second.playouts == 25
}

test "a problem with no moves can start from the empty sequence" {
  var search = Spelling { racks: [], scores: [("", 7)] }.starting_from(["", ""])
  expect words_of(search) == [""] and search.run(() => panic("there's no choice")).score == 7
}

test "the first sequence that doesn't earn its score is refused, even if it wouldn't be kept" {
  cases: List<(Int, List<Int>, SequenceError)> = [
    (0, [0, 0, 5], :does_not_replay(1, :illegal_move(1))),
    (0, [0, 2, 5], :does_not_replay(1, :illegal_move(2))),
    (0, [99], :does_not_replay(1, :illegal_move(0))),
    (30, [0], :does_not_replay(1, :unfinished)),
    (41, [0, 1, 5], :wrong_score(1)),
    (43, [0, 1, 5], :wrong_score(1)),
  ]

  (score, moves, expected) = each(cases)
  sequences: List<Sequence<Knapsack>> = [
    Sequence { score: 46, moves: [0, 2] },
    Sequence { score, moves },
    Sequence { score, moves },
  ]
  _ = Search.from_sequences(picnic(), sequences, Settings { leaders: 1 }) catch SequenceError(e) {
    expect e == expected
    return
  }

  panic("it was accepted")
}

test "a starting score can be infinite but not NaN, and takes the sign of 0 that it replays to" {
  nan = 0.0 / 0.0
  lottery = Lottery { prizes: [nan, -F64.infinity(), -0.0] }
  (score, ticket) = each((nan, 0), (0.0, 0), (nan, 2))
  expect Search.from_sequences(lottery, [
    Sequence<Lottery<F64>> { score, moves: [ticket] },
  ]) fails SequenceError.wrong_score(0)

  sequences: List<Sequence<Lottery<F64>>> = [
    Sequence { score: -F64.infinity(), moves: [1] },
    Sequence { score: 0.0, moves: [2] },
  ]
  expect Search.from_sequences(lottery, sequences).leaders().map(leader => leader.score.bits())
    == [(-0.0).bits(), (-F64.infinity()).bits()]
}

test "a starting weight that isn't finite is refused" {
  weight = each(0.0 / 0.0, F64.infinity())
  expect abc.starting_from(["c"], weights: [('a', weight)]) fails WeightIsNotFinite {}
}

test "a wrong score is reported ahead of a weight that isn't finite" {
  pair = Spelling { racks: ["ab"] }
  weights = Map.of_pairs([('a', F64.infinity())])
  wrong = Sequence<Spelling> { score: 1, moves: ['a'] }
  expect Search.from_sequences(pair, [wrong], once, weights) fails SequenceError.wrong_score(0)
  right = Sequence<Spelling> { score: 0, moves: ['a'] }
  expect Search.from_sequences(pair, [right], once, weights) fails WeightIsNotFinite {}
}

// Makes a search that starts from "ax", and returns its leaders before any playout.
fn start_alone(hint_of_y: F64) -> List<Text> {
  tasks.isolated(() => {
    problem = Spelling { racks: ["ab", "xy"], hints: [('y', hint_of_y)] }
    words_of(problem.starting_from(["ax"], Settings { ..once, hint_strength: 0.0 }))
  })
}

test "a hint that's out of range beside a starting move panics when the search is made" {
  sim.allow_panics(1)
  expect start_alone(1e100) == ["ax"]
  expect start_alone(1e101) fails tasks.StopReport { .. }
}

test "at every pause, a second search is no worse than the first, whatever their settings" (
  knapsack: Knapsack,
  earlier: Small,
  later: Small,
  seed: u32,
) {
  var first = Search(knapsack, earlier.settings()), rng = random.new(seed)
  record = first.run(() => rng.float()).score
  var second = Search.from_sequences(knapsack, first.leaders(), later.settings())
  loop {
    best = second.best() else panic("it started from a sequence")
    expect best.score >= record and replay(knapsack, best.moves) == best.score
    if second.is_finished() { break }
    second.step(() => rng.float())
  }

  expect second.playouts == Int(later.rounds).pow(later.levels)
}

test "an empty list changes nothing, to the last digit" (
  knapsack: Knapsack,
  small: Small,
  start: List<i8>,
  seed: u32,
) {
  weights = Map.of_pairs(List.filled_by(start.size, key => (key, F64(start[key]) / 10.0)))
  var plain = Search.from_weights(knapsack, weights, small.settings()), plain_rng = random.new(seed)
  var search = Search.from_sequences(knapsack, [], small.settings(), weights)
  var rng = random.new(seed)
  expect search.best() is none
  while not plain.is_finished() {
    plain.step(() => plain_rng.float())
    search.step(() => rng.float())
    expect search.leaders() == plain.leaders() and bits_of(search) == bits_of(plain)
  }

  expect search.is_finished() and rng.next() == plain_rng.next()
}
