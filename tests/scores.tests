// Scores that aren't plain numbers.
import rollout { ScoreIsNan, Search, Settings, replay }
import ./puzzles { Lottery }

type Pair = (F64, F64)

// With nothing learned, each ticket has an equal share of the random numbers.
const unlearning = Settings { levels: 2, rounds: 3, leaders: 3, learning_rate: 0.0 }

fn draw(edit search: Search<Lottery<Pair>>, ticket: Int, tickets: Int) {
  search.step(() => (F64(ticket) + 0.5) / F64(tickets))
}

fn tickets_of(search: Search<Lottery<Pair>>) -> List<Int> {
  search.leaders().map(leader => leader.moves[0])
}

test "a tuple's first part decides, and its second breaks ties" {
  lottery = Lottery { prizes: [(1.0, 9.0), (2.0, -1.0), (2.0, 0.0), (0.0, 99.0)] }
  var search = Search(lottery, unlearning)
  for ticket in each([0, 1, 2, 3], [3, 2, 1, 0], [2, 0, 3, 1]) { draw(edit search, ticket, 4) }
  expect tickets_of(search) == [2, 1, 0]

  best = search.run(() => 0.0)
  expect best.moves == [2]
    and best.score == (2.0, 0.0)
    and replay(lottery, best.moves) == best.score
}

test "a tuple with a NaN in either part is refused, even if its first part would win" {
  nan = 0.0 / 0.0
  lottery = Lottery { prizes: [(1.0, 1.0), each((nan, 1.0), (1.0, nan), (2.0, nan), (0.0, nan))] }
  var search = Search(lottery, unlearning)
  expect draw(edit search, 1, 2) fails ScoreIsNan {}
  expect search.best() is none

  draw(edit search, 0, 2)
  expect search.run(() => 0.75) fails ScoreIsNan {}
  expect search.playouts == 1 and tickets_of(search) == [0]
}

type Mark = Int where 0 <= it < 6
type Ticket = Int where 0 <= it < 4

const marks = [-F64.infinity(), -0.0, 0.0, 1.0, F64.infinity(), 0.0 / 0.0]

test "the leaders are the best tuples that were drawn, whatever floats they hold" (
  prizes: [(Mark, Mark); 4],
  draws: List<Ticket>,
) {
  lottery = Lottery { prizes: prizes.map(((first, second)) => (marks[first], marks[second])) }
  var search = Search(lottery, unlearning), latest_first = List<Int>()
  for ticket in draws {
    if search.is_finished() { break }
    (first, second) = lottery.prizes[ticket]
    if first.is_nan() or second.is_nan() {
      expect draw(edit search, ticket, 4) fails ScoreIsNan {}
    } else {
      draw(edit search, ticket, 4)
      latest_first.retain(other => other != ticket)
      latest_first.insert(0, ticket)
    }

    var ranked = copy latest_first
    ranked.sort_with((a, b) => lottery.prizes[a] > lottery.prizes[b])
    expect tickets_of(search) == ranked.first_items(3)
  }
}
