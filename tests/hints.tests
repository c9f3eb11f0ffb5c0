// How hints steer play and learning.
import random
import rollout { Hint, HintStrength, LearnFrom, Problem, Search, Settings }
import sim
import tasks
import ./helpers { Few, bits_of, ln_3, once, searched, weighs }
import ./puzzles { Menu }

// The chances are 1/4 and 3/4.
const pair = Menu { courses: [[0.0, ln_3]] }

test "a move's chance is in proportion to e^hint, both in play and in learning" {
  first = searched(pair, [0.2])
  expect first.moves == [0] and weighs(first.weights, [(0, 0.75), (1, -0.75)])
  second = searched(pair, [0.3])
  expect second.moves == [1] and weighs(second.weights, [(0, -0.25), (1, 0.25)])
}

test "the strength multiplies the hints" {
  doubled = searched(pair, [0.2], Settings { ..once, hint_strength: 2.0 })
  expect doubled.moves == [1] and weighs(doubled.weights, [(0, -0.1), (1, 0.1)])
  ignored = searched(pair, [0.3], Settings { ..once, hint_strength: 0.0 })
  expect ignored.moves == [0] and weighs(ignored.weights, [(0, 0.5), (1, -0.5)])
}

test "a weight counts along with a hint, and doesn't take it in" {
  outcome = searched(pair, [0.3], start: [(0, ln_3)])
  expect outcome.moves == [0] and weighs(outcome.weights, [(0, ln_3 + 0.5), (1, -0.5)])
}

test "learning from all leaders uses the hints" {
  outcome = searched(pair, [0.2, 0.9], Settings { levels: 1, rounds: 2, learn_from: :all_leaders })
  expect weighs(outcome.weights, [(0, 0.6509789730), (1, -0.6509789730)])
}

test "learning uses the hints of each state, though its keys come up in others" {
  menu = Menu { courses: each([[0.0, ln_3], [0.0, 0.0]], [[0.0, 0.0], [0.0, ln_3]]) }
  outcome = searched(menu, [0.9, 0.9])
  expect outcome.moves == [1, 1] and weighs(outcome.weights, [(0, -0.75), (1, 0.375)])
}

test "large hints don't round the weights away" {
  outcome = searched(Menu { courses: [[1e17, 1e17]] }, [0.6], start: [(0, ln_3)])
  expect outcome.moves == [0] and weighs(outcome.weights, [(0, ln_3 + 0.25), (1, -0.25)])
}

test "large weights don't round the hints away" {
  weight = each(1e17, -1e17, F64.max_value())
  expect searched(pair, [0.24], start: [(0, weight), (1, weight)]).moves == [0]
  expect searched(pair, [0.26], start: [(0, weight), (1, weight)]).moves == [1]
}

test "a move that has no chance doesn't blur the others', whatever its weight and hint" {
  (weight, hint) = each((-1e30, 1e17), (1e17, -1e30))
  menu = Menu { courses: [[hint, 0.0, ln_3]] }
  expect searched(menu, [0.24], start: [(0, weight)]).moves == [1]
  expect searched(menu, [0.26], start: [(0, weight)]).moves == [2]
}

test "weights stay finite in a whole search with the largest hints and strength" {
  most = F64.max_value()
  start = Map.of_pairs([(0, each(0.0, most, -most)), (1, each(0.0, most, -most)), (2, -most)])
  menu = Menu { courses: [[-1e100, 1e100, 1e100], [1e100, 3e99, -1e100], [-1e100, -1e100, 1.0]] }
  settings = Settings {
    rounds: 4,
    learning_rate: 1e100,
    learn_from: each(LearnFrom.all),
    hint_strength: each(1.0, 1e100),
  }

  var search = Search.from_weights(menu, start, settings), rng = random.new(1)
  while not search.is_finished() {
    search.step(() => rng.float())
    expect search.weights().all((_, weight) => weight.is_finite())
  }
}

// The leaders' moves and the weights' bits after each playout, and the next random number.
fn history_of(menu: Menu, settings: Settings, start: [i8], seed: u32) -> List<Text> {
  weights = Map.of_pairs(List.filled_by(start.size, dish => (dish, F64(start[dish]) / 10.0)))
  var search = Search.from_weights(menu, weights, settings), rng = random.new(seed)
  var history = List<Text>()
  while not search.is_finished() {
    search.step(() => rng.float())
    history.push("{search.leaders().map(leader => leader.moves)} {bits_of(search)}")
  }

  history.push("{rng.next()}")
  history
}

fn Menu.without_hints(self) -> Menu {
  Menu { courses: @courses.map(course => List.filled(course.size, 0.0)) }
}

test "at a strength of 0, hints change nothing, to the last digit" (
  courses: List<List<Hint>>,
  start: List<i8>,
  levels: Few,
  learn_from: LearnFrom,
  seed: u32,
) {
  menu = Menu { courses: courses.map(course => course.map(hint => F64(hint))) }
  settings = Settings { levels, rounds: 3, learn_from, hint_strength: 0.0 }
  expect history_of(menu, settings, start, seed)
    == history_of(menu.without_hints(), settings, start, seed)
}

test "if each state's hints are all the same, they change nothing, to the last digit" (
  courses: List<(Few, Hint)>,
  start: List<i8>,
  levels: Few,
  learn_from: LearnFrom,
  hint_strength: HintStrength,
  seed: u32,
) {
  menu = Menu { courses: courses.map(((dishes, hint)) => List.filled(dishes, F64(hint))) }
  settings = Settings { levels, rounds: 3, learn_from }
  expect history_of(menu, Settings { ..settings, hint_strength }, start, seed)
    == history_of(menu.without_hints(), settings, start, seed)
}

fn order_alone(hints: List<F64>, settings: Settings) -> List<Int> {
  tasks.isolated(() => {
    var search = Search(Menu { courses: [hints] }, settings)
    search.run(() => 0.6).moves
  })
}

test "a hint that's out of range panics, unless its move is the only legal one" {
  hint = each(0.0 / 0.0, F64.infinity(), 1e101, -1e101)
  settings = Settings { ..once, hint_strength: each(0.0, 1.0), shortlist: each(none, some(1)) }
  sim.allow_panics(1)
  expect order_alone([hint], settings) == [0]
  expect order_alone([1e17, 1e17], settings) == if settings.shortlist is none { [1] } else { [0] }
  expect order_alone([1e17, hint], settings) fails tasks.StopReport { .. }
}

// One move, in a problem that was written before there were hints.
data Riddle {}

fn Riddle.hint(self) -> Str { "it has four legs in the morning" }

Riddle is Problem {
  fn start(self) -> Bool { false }

  fn legal_moves(self, is_answered: Bool) -> List<Int> {
    if is_answered { [] } else { [0, 1] }
  }

  fn play(self, edit is_answered: Bool, _answer: Int) { is_answered = true }
  fn key(self, _is_answered: Bool, answer: Int) -> Int { answer }
  fn score(self, _is_answered: Bool) -> Int { 0 }
}

test "a problem that gives no hints has hints of 0, and may have its own method named hint" {
  expect Riddle {}.move_hint(false, each(0, 1)) == 0.0
  expect Riddle {}.hint().starts_with("it has")
}
