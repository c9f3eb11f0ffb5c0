// The weights that a search starts from, and those that it returns.
import random
import rollout { LearnFrom, Search, Settings, WeightIsNotFinite }
import ./helpers { Small, bits_of }
import ./puzzles { Knapsack, picnic }

test "a starting weight has to be finite" {
  weights = Map.of_pairs([(0, 1.0), (1, each(F64.infinity(), -F64.infinity(), 0.0 / 0.0))])
  expect Search.from_weights(picnic(), weights) fails WeightIsNotFinite {}
}

test "weights stay finite in a whole search from the largest weights, at the largest rate" {
  most = F64.max_value()
  start = each(0.0, most, -most)
  weights = Map.of_pairs([(0, start), (1, start), (2, -start), (3, each(0.0, most, -most))])
  settings = Settings { rounds: 6, learning_rate: 1e100, learn_from: each(LearnFrom.all) }
  var search = Search.from_weights(picnic(), weights, settings), rng = random.new(1)
  while not search.is_finished() {
    search.step(() => rng.float())
    expect search.weights().all((_, weight) => weight.is_finite())
  }
}

test "starting weights that play never reaches change nothing, and come back as they were given" (
  knapsack: Knapsack,
  small: Small,
  reached: List<i8>,
  unreached: Map<u8, F64>,
  seed: u32,
) {
  // A knapsack's keys are from 0 to 3.
  few = Map.of_pairs(List.filled_by(min(reached.size, 4), key => (key, F64(reached[key]) / 10.0)))
  extra =
    unreached.filter((_, weight) => weight.is_finite()).map((n, weight) => (4 + Int(n), weight))
  many = Map.of_pairs(extra + few.into_list())
  var plain = Search.from_weights(knapsack, few, small.settings()), plain_rng = random.new(seed)
  var search = Search.from_weights(knapsack, many, small.settings()), rng = random.new(seed)
  while not plain.is_finished() {
    plain.step(() => plain_rng.float())
    search.step(() => rng.float())
    expect search.leaders() == plain.leaders()
    expect bits_of(search) == extra.map(((key, weight)) => (key, weight.bits())) + bits_of(plain)
  }
}
