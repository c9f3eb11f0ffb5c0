// Small problems for the other tests to solve.
import rollout { Problem }

// Pack items, by their indexes, until no more fit. Sequences differ in length, and many tie.
pub data Knapsack { capacity: u8, items: List<Item> }
pub data Item { size: u8, value: i8 }

pub Knapsack is Problem {
  fn start(self) -> List<Int> { [] }

  fn legal_moves(self, packed: List<Int>) -> List<Int> {
    room = Int(@capacity) - packed.sum(index => Int(@items[index].size))
    var moves = List<Int>()
    for index, item in @items {
      if item.size <= room and not packed.has(index) { moves.push(index) }
    }

    moves
  }

  fn play(self, edit packed: List<Int>, index: Int) { packed.push(index) }

  // Several moves can have one key, both in one state and along a sequence.
  fn key(self, _packed: List<Int>, index: Int) -> Int { @items[index].size % 4 }

  fn score(self, packed: List<Int>) -> Int { packed.sum(index => Int(@items[index].value)) }
}

pub fn picnic() -> Knapsack {
  items = [(6, 30), (3, 14), (4, 16), (2, 9), (5, 20), (1, -2)]
  Knapsack {
    capacity: 10,
    items: items.map(((size, value)) => Item { size: u8(size), value: i8(value) }),
  }
}

// One move, which is the index of its score.
pub data Lottery { prizes: List<F64> }

pub Lottery is Problem {
  fn start(self) -> Int? { none }

  fn legal_moves(self, ticket: Int?) -> List<Int> {
    if ticket is none { List.filled_by(@prizes.size, index => index) } else { [] }
  }

  fn play(self, edit ticket: Int?, index: Int) { ticket = index }
  fn key(self, _ticket: Int?, index: Int) -> Int { index }
  fn score(self, ticket: Int?) -> F64 { @prizes[ticket else panic("play hasn't ended")] }
}

// Guess a code of digits, for a point for each one that's right. Blind guessing won't crack it.
pub data Lock { code: List<Int> }

pub Lock is Problem {
  fn start(self) -> List<Int> { [] }

  fn legal_moves(self, guess: List<Int>) -> List<Int> {
    if guess.size < @code.size { List.filled_by(10, digit => digit) } else { [] }
  }

  fn play(self, edit guess: List<Int>, digit: Int) { guess.push(digit) }
  fn key(self, guess: List<Int>, digit: Int) -> (Int, Int) { (guess.size, digit) }

  fn score(self, guess: List<Int>) -> Int {
    var points = 0
    for at, digit in guess { points += Int(digit == @code[at]) }
    points
  }
}
