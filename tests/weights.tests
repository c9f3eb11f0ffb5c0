// The weights that a search starts from, and those that it returns.
import random
import rollout { LearnFrom, Search, Settings, WeightIsNotFinite }
import ./helpers { Small, bits_of, once, searched }
import ./puzzles { Knapsack, Spelling, picnic }

const pair = Spelling { racks: ["ab"] }

test "the starting keys come back in their order, and then the others as they were met" {
  outcome = searched(Spelling { racks: ["ab", "cd"] }, [0.9, 0.9], start: [('z', 7.0), ('d', 0.0)])
  expect outcome.moves == ['b', 'd']
  expect outcome.weights.into_list()
    == [('z', 7.0), ('d', 0.5), ('a', -0.5), ('b', 0.5), ('c', -0.5)]
}

test "a nudge is lost on weights of 1e17" {
  start: List<(Char, F64)> = [('a', 1e17), ('b', 1e17)]
  outcome = searched(pair, [0.9], start: start)
  expect outcome.moves == ['b'] and outcome.weights.into_list() == start
}

test "a search, its copy and the Map that it returned each have their own weights" {
  var search = Search.from_weights(pair, Map.of_pairs([('a', 2.0), ('b', 2.0)]), once)
  var fork = copy search, returned = search.weights()
  returned['a'] = 100.0

  search.step(() => 0.9)
  expect search.weights().values() == [1.5, 2.5] and fork.weights().values() == [2.0, 2.0]
  fork.step(() => 0.1)
  expect fork.weights().values() == [2.5, 1.5] and search.weights().values() == [1.5, 2.5]
  expect returned.values() == [100.0, 2.0]
}

test "a starting weight has to be finite" {
  weights = Map.of_pairs([(0, 1.0), (1, each(F64.infinity(), -F64.infinity(), 0.0 / 0.0))])
  expect Search.from_weights(picnic(), weights) fails WeightIsNotFinite {}
}

test "weights stay finite in a whole search from the largest weights, at the largest rate" {
  most = F64.max_value()
  start = each(0.0, most, -most)
  weights = Map.of_pairs([(0, start), (1, start), (2, -start), (3, each(0.0, most, -most))])
  settings = Settings { rounds: 6, learning_rate: 1e100, learn_from: each(LearnFrom.all) }
  var search = Search.from_weights(picnic(), weights, settings), rng = random.new(1)
  while not search.is_finished() {
    search.step(() => rng.float())
    expect search.weights().all((_, weight) => weight.is_finite())
  }
}

test "starting weights that play never reaches change nothing, and come back as they were given" (
  knapsack: Knapsack,
  small: Small,
  reached: List<i8>,
  unreached: Map<u8, F64>,
  seed: u32,
) {
  // A knapsack's keys are from 0 to 3.
  few = Map.of_pairs(List.filled_by(min(reached.size, 4), key => (key, F64(reached[key]) / 10.0)))
  extra =
    unreached.filter((_, weight) => weight.is_finite()).map((n, weight) => (4 + Int(n), weight))
  many = Map.of_pairs(extra + few.into_list())
  var plain = Search.from_weights(knapsack, few, small.settings()), plain_rng = random.new(seed)
  var search = Search.from_weights(knapsack, many, small.settings()), rng = random.new(seed)
  while not plain.is_finished() {
    plain.step(() => plain_rng.float())
    search.step(() => rng.float())
    expect search.leaders() == plain.leaders()
    expect bits_of(search) == extra.map(((key, weight)) => (key, weight.bits())) + bits_of(plain)
  }
}
