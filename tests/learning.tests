// Which way a round moves the weights.
import random
import rollout { Search, Settings }
import ./helpers { Few, once, weighs }
import ./puzzles { Item, Knapsack, Lottery }

test "learning from all leaders doesn't favor the worst of them over the best" {
  lottery = Lottery { prizes: [100.0, 1.0] }
  var search = Search(lottery, Settings { learn_from: :all_leaders }), rng = random.new(1)
  _ = search.run(() => rng.float())

  // Both tickets are leaders, and have had equal shares for 100 rounds.
  weight = search.weights()[0]
  expect weighs(search.weights(), [(0, weight), (1, weight)])
}

// There's room for every playout among the leaders, so the scores only decide their order.
fn learned_from_all(knapsack: Knapsack, rounds: Few, seed: u32) -> Map<Int, F64> {
  settings = Settings { levels: 1, rounds, leaders: rounds, learn_from: :all_leaders }
  var search = Search(knapsack, settings), rng = random.new(seed)
  _ = search.run(() => rng.float())
  search.weights()
}

test "leaders that have equal shares teach the same, however they rank" (
  capacity: u8,
  items: List<(u8, i8, i8)>,
  rounds: Few,
  seed: u32,
) {
  one = Knapsack { capacity, items: items.map(((size, value, _)) => Item { size, value }) }
  other = Knapsack { capacity, items: items.map(((size, _, value)) => Item { size, value }) }
  weights = learned_from_all(other, rounds, seed)

  // The two add in different orders, so their last digits may differ.
  expect weighs(learned_from_all(one, rounds, seed), weights.into_list())
}

test "at a huge rate, the move that was played is still the favorite" {
  lottery = Lottery { prizes: [100.0, 1.0] }
  weights = Map.of_pairs([(0, 900.0), (1, 100.0)])
  settings = Settings { ..once, learning_rate: each(1e18, 1e20, 1e100) }
  var search = Search.from_weights(lottery, weights, settings)
  expect search.run(() => 0.5).moves == [0]

  // The move was already certain, so there was nothing to learn.
  expect search.weights() == weights
}
