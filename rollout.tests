import random
import ./tests/puzzles { picnic }

test "a level's weights stand still until the level below it has ended" {
  var search = Search(picnic(), Settings { levels: 3, rounds: 4 }), rng = random.new(1)
  for made in 1..=64 {
    before = search.levels.map(level => level.weights)
    search.step(() => rng.float())
    expect (search.levels[0].weights == before[0]) == (made % 16 != 0)
    if before.size > 1 and search.levels.size > 1 {
      expect (search.levels[1].weights == before[1]) == (made % 4 != 0)
    }
  }
}
