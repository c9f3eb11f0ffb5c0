import random
import ./tests/puzzles { Knapsack, picnic }

test "a level's weights stand still until the level below it has ended" {
  var search = Search(picnic(), Settings { levels: 3, rounds: 4 }), rng = random.new(1)
  for made in 1..=64 {
    before = search.levels.map(level => level.weights)
    search.step(() => rng.float())
    expect (search.levels[0].weights == before[0]) == (made % 16 != 0)
    if before.size > 1 and search.levels.size > 1 {
      expect (search.levels[1].weights == before[1]) == (made % 4 != 0)
    }
  }
}

type Few = Int where 1 <= it <= 3
type Exponent = Int where -3 <= it <= 99

test "at any level and rate, a round raises no weight by more than the rate" (
  knapsack: Knapsack,
  levels: Few,
  rounds: Few,
  leaders: Few,
  learn_from: LearnFrom,
  exponent: Exponent,
  hint_strength: HintStrength,
  shortlist: Few?,
  seed: u32,
) {
  learning_rate = F64(10).pow(F64(exponent))
  settings = Settings {
    levels,
    rounds,
    leaders,
    learning_rate,
    learn_from,
    hint_strength,
    shortlist,
  }

  var search = Search(knapsack, settings), rng = random.new(seed)
  while not search.is_finished() {
    before = search.levels.map(level => level.weights)
    search.step(() => rng.float())
    for at, level in search.levels {
      // A level that has just begun had the weights of the one above.
      had = before[min(at, before.size - 1)]
      for key, weight in level.weights {
        expect weight - (had.get(key) else 0.0) <= learning_rate * (1.0 + 1e-9)
      }
    }
  }
}
