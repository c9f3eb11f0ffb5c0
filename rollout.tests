import random
import ./tests/helpers { Exponent, Few }
import ./tests/puzzles { Knapsack, Menu, picnic }

test "a level's weights stand still until the level below it has ended" {
  var search = Search(picnic(), Settings { levels: 3, rounds: 4 }), rng = random.new(1)
  for made in 1..=64 {
    before = search.levels.map(level => level.weights.to_map())
    search.step(() => rng.float())
    expect (search.levels[0].weights.to_map() == before[0]) == (made % 16 != 0)
    if before.size > 1 and search.levels.size > 1 {
      expect (search.levels[1].weights.to_map() == before[1]) == (made % 4 != 0)
    }
  }
}

test "at any level and rate, a round raises no weight by more than the rate" (
  knapsack: Knapsack,
  levels: Few,
  rounds: Few,
  leaders: Few,
  learn_from: LearnFrom,
  exponent: Exponent,
  hint_strength: HintStrength,
  shortlist: Few?,
  seed: u32,
) {
  learning_rate = F64(10).pow(F64(exponent))
  settings = Settings {
    levels,
    rounds,
    leaders,
    learning_rate,
    learn_from,
    hint_strength,
    shortlist,
  }

  var search = Search(knapsack, settings), rng = random.new(seed)
  while not search.is_finished() {
    for change in changes_in_step(edit search, edit rng) {
      expect change <= learning_rate * (1.0 + 1e-9)
    }
  }
}

type Dish = Int where 0 <= it <= 2

// A meal has eight courses, and there are only three keys, so every leader repeats one.
test "at any level and rate, a round that repeats a key lowers no weight by more than the rate" (
  plans: List<[Dish; 8]>,
  levels: Few,
  rounds: Few,
  leaders: Few,
  learn_from: LearnFrom,
  exponent: Exponent,
  seed: u32,
) {
  learning_rate = F64(10).pow(F64(exponent))
  settings = Settings { levels, rounds, leaders, learning_rate, learn_from }
  menu = Menu { courses: List.filled(8, [0.0, 1.0, 0.5]) }
  given = plans.map(plan => {
    moves = plan.map(dish => Int(dish))
    Sequence<Menu> { score: replay(menu, moves), moves }
  })

  var search = Search.from_sequences(menu, given, settings), rng = random.new(seed)
  while not search.is_finished() {
    for change in changes_in_step(edit search, edit rng) {
      expect -change <= learning_rate * (1.0 + 1e-9)
    }
  }
}

// Makes a playout, and returns the change to each weight of each level.
fn changes_in_step<P: Problem>(edit search: Search<P>, edit rng: random.Rng) -> List<F64> {
  before = search.levels.map(level => level.weights.to_map())
  search.step(() => rng.float())
  var changes = List<F64>()
  for at, level in search.levels {
    // A level that has just begun had the weights of the one above.
    had = before[min(at, before.size - 1)]
    for key, weight in level.weights.to_map() { changes.push(weight - (had.get(key) else 0.0)) }
  }

  changes
}
