// Small problems for the other tests to solve.
import rollout { Hint, Problem }

// Pack items, by their indexes, until no more fit. Sequences differ in length, and many tie.
pub data Knapsack { capacity: u8, items: List<Item>, hints: List<SmallHint> = [] }
pub data Item { size: u8, value: i8 }
pub type SmallHint = Int where -3 <= it <= 3

pub Knapsack is Problem {
  fn start(self) -> List<Int> { [] }

  fn legal_moves(self, packed: List<Int>) -> List<Int> {
    room = Int(@capacity) - packed.sum(index => Int(@items[index].size))
    var moves = List<Int>()
    for index, item in @items {
      if item.size <= room and not packed.has(index) { moves.push(index) }
    }

    moves
  }

  fn play(self, edit packed: List<Int>, index: Int) { packed.push(index) }

  // Several moves can have one key, both in one state and along a sequence.
  fn key(self, _packed: List<Int>, index: Int) -> Int { @items[index].size % 4 }

  // An item's hint changes from one state to the next, and many tie.
  fn move_hint(self, packed: List<Int>, index: Int) -> Hint {
    if @hints.is_empty() { 0.0 } else { F64(@hints[(packed.size + index) % @hints.size]) }
  }

  fn score(self, packed: List<Int>) -> Int { packed.sum(index => Int(@items[index].value)) }
}

pub fn picnic(hints: List<SmallHint> = []) -> Knapsack {
  items = [(6, 30), (3, 14), (4, 16), (2, 9), (5, 20), (1, -2)]
  Knapsack {
    capacity: 10,
    items: items.map(((size, value)) => Item { size: u8(size), value: i8(value) }),
    hints,
  }
}

// One move, which is the index of its score.
pub data Lottery<S: Ordered + Copy + Owned> { prizes: List<S> }

pub Lottery<S: Ordered + Copy + Owned> is Problem {
  fn start(self) -> Int? { none }

  fn legal_moves(self, ticket: Int?) -> List<Int> {
    if ticket is none { List.filled_by(@prizes.size, index => index) } else { [] }
  }

  fn play(self, edit ticket: Int?, index: Int) { ticket = index }
  fn key(self, _ticket: Int?, index: Int) -> Int { index }
  fn score(self, ticket: Int?) -> S { @prizes[ticket else panic("play hasn't ended")] }
}

// Guess a code of digits, for a point for each one that's right. Blind guessing won't crack it.
pub data Lock { code: List<Int> }

pub Lock is Problem {
  fn start(self) -> List<Int> { [] }

  fn legal_moves(self, guess: List<Int>) -> List<Int> {
    if guess.size < @code.size { List.filled_by(10, digit => digit) } else { [] }
  }

  fn play(self, edit guess: List<Int>, digit: Int) { guess.push(digit) }
  fn key(self, guess: List<Int>, digit: Int) -> (Int, Int) { (guess.size, digit) }

  fn score(self, guess: List<Int>) -> Int {
    var points = 0
    for at, digit in guess { points += Int(digit == @code[at]) }
    points
  }
}

// Order one dish from each course. A dish is its index, which is also its key, and the menu gives
// its hint. Later dishes score more.
pub data Menu { courses: List<List<F64>> }

pub Menu is Problem {
  fn start(self) -> List<Int> { [] }

  fn legal_moves(self, meal: List<Int>) -> List<Int> {
    course = @courses.get(meal.size) else return []
    List.filled_by(course.size, dish => dish)
  }

  fn play(self, edit meal: List<Int>, dish: Int) { meal.push(dish) }
  fn key(self, _meal: List<Int>, dish: Int) -> Int { dish }
  fn move_hint(self, meal: List<Int>, dish: Int) -> Hint { @courses[meal.size][dish] }
  fn score(self, meal: List<Int>) -> Int { meal.sum() }
}

// Spell a word, with a letter from each rack. A letter is its own key, and a hint or a score that
// isn't listed is 0.
pub data Spelling {
  racks: List<Text>,
  scores: List<(Text, Int)> = [],
  hints: List<(Char, F64)> = [],
}

pub Spelling is Problem {
  fn start(self) -> Text { "" }
  fn legal_moves(self, word: Text) -> List<Char> { @racks.get(word.size)?.char_list() else [] }
  fn play(self, edit word: Text, letter: Char) { word.push_char(letter) }
  fn key(self, _word: Text, letter: Char) -> Char { letter }

  fn move_hint(self, _word: Text, letter: Char) -> Hint {
    Map.of_pairs(@hints).get(letter) else 0.0
  }

  fn score(self, word: Text) -> Int { Map.of_pairs(@scores).get(word) else 0 }
}

// A round trip from stop 0, whose hint is minus the distance to the next stop.
pub data Trip { stops: Size }
pub data Route { at: Int, unvisited: List<Int>, length: F64 }

fn distance(from: Int, to: Int) -> F64 {
  (dx, dy) = (37 * to % 101 - 37 * from % 101, to * to % 103 - from * from % 103)
  F64(dx * dx + dy * dy).sqrt()
}

pub Trip is Problem {
  fn start(self) -> Route {
    Route { at: 0, unvisited: List.filled_by(@stops - 1, n => n + 1), length: 0.0 }
  }

  fn legal_moves(self, route: Route) -> List<Int> { route.unvisited }

  fn play(self, edit route: Route, next: Int) {
    route.length += distance(route.at, next)
    route.unvisited.retain(stop => stop != next)
    route.at = next
  }

  fn key(self, route: Route, next: Int) -> (Int, Int) { (route.at, next) }
  fn move_hint(self, route: Route, next: Int) -> Hint { -distance(route.at, next) }
  fn score(self, route: Route) -> F64 { -(route.length + distance(route.at, 0)) }
}
