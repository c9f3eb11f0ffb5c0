// Which way a round moves the weights.
import random
import rollout { Search, Settings }
import ./puzzles { Lottery }

test "learning from all leaders doesn't favor the worst of them over the best" {
  lottery = Lottery { prizes: [100.0, 1.0] }
  var search = Search(lottery, Settings { learn_from: :all_leaders }), rng = random.new(1)
  _ = search.run(() => rng.float())

  // Both tickets are leaders, and have had equal shares for 100 rounds.
  expect (search.weights()[0] - search.weights()[1]).abs() < 1e-9
}
