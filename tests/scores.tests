// Scores that aren't plain numbers.
import rollout { Problem, ScoreIsNan, Search, Settings, replay }

// One move, which is the index of its score.
data Podium { results: List<(F64, F64)> }

Podium is Problem {
  fn start(self) -> Int? { none }

  fn legal_moves(self, entrant: Int?) -> List<Int> {
    if entrant is none { List.filled_by(@results.size, index => index) } else { [] }
  }

  fn play(self, edit entrant: Int?, index: Int) { entrant = index }
  fn key(self, _entrant: Int?, index: Int) -> Int { index }
  fn score(self, entrant: Int?) -> (F64, F64) { @results[entrant else panic("play hasn't ended")] }
}

// With nothing learned, each entrant has an equal share of the random numbers.
const unlearning = Settings { levels: 2, rounds: 3, leaders: 3, learning_rate: 0.0 }

fn draw(edit search: Search<Podium>, entrant: Int, entrants: Int) {
  search.step(() => (F64(entrant) + 0.5) / F64(entrants))
}

fn entrants_of(search: Search<Podium>) -> List<Int> {
  search.leaders().map(leader => leader.moves[0])
}

test "a tuple's first part decides, and its second breaks ties" {
  podium = Podium { results: [(1.0, 9.0), (2.0, -1.0), (2.0, 0.0), (0.0, 99.0)] }
  var search = Search(podium, unlearning)
  for entrant in each([0, 1, 2, 3], [3, 2, 1, 0], [2, 0, 3, 1]) { draw(edit search, entrant, 4) }
  expect entrants_of(search) == [2, 1, 0]

  best = search.run(() => 0.0)
  expect best.moves == [2] and best.score == (2.0, 0.0) and replay(podium, best.moves) == best.score
}

test "a tuple with a NaN in either part is refused, even if its first part would win" {
  nan = 0.0 / 0.0
  podium = Podium { results: [(1.0, 1.0), each((nan, 1.0), (1.0, nan), (2.0, nan), (0.0, nan))] }
  var search = Search(podium, unlearning)
  expect draw(edit search, 1, 2) fails ScoreIsNan {}
  expect search.best() is none

  draw(edit search, 0, 2)
  expect search.run(() => 0.75) fails ScoreIsNan {}
  expect search.playouts == 1 and entrants_of(search) == [0]
}

type Mark = Int where 0 <= it < 6
type Entrant = Int where 0 <= it < 4

const marks = [-F64.infinity(), -0.0, 0.0, 1.0, F64.infinity(), 0.0 / 0.0]

test "the leaders are the best tuples that were drawn, whatever floats they hold" (
  results: [(Mark, Mark); 4],
  draws: List<Entrant>,
) {
  podium = Podium { results: results.map(((first, second)) => (marks[first], marks[second])) }
  var search = Search(podium, unlearning), latest_first = List<Int>()
  for entrant in draws {
    if search.is_finished() { break }
    (first, second) = podium.results[entrant]
    if first.is_nan() or second.is_nan() {
      expect draw(edit search, entrant, 4) fails ScoreIsNan {}
    } else {
      draw(edit search, entrant, 4)
      latest_first.retain(other => other != entrant)
      latest_first.insert(0, entrant)
    }

    var ranked = copy latest_first
    ranked.sort_with((a, b) => podium.results[a] > podium.results[b])
    expect entrants_of(search) == ranked.first_items(3)
  }
}
