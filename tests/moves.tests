// Moves whose == doesn't tell the whole story.
import random
import rollout { Problem, Search, Sequence, SequenceError, Settings, replay }
import sim
import tasks
import ./helpers { once }

// One move, which scores 1 / move. So 0.0 and -0.0 are equal, and play differently.
data Reciprocal { divisors: List<F64> }

Reciprocal is Problem {
  fn start(self) -> F64? { none }

  fn legal_moves(self, divisor: F64?) -> List<F64> {
    if divisor is none { @divisors } else { [] }
  }

  fn play(self, edit divisor: F64?, move: F64) { divisor = move }
  fn key(self, _divisor: F64?, move: F64) -> u64 { move.bits() }
  fn score(self, divisor: F64?) -> F64 { 1.0 / (divisor else panic("play hasn't ended")) }
}

test "of two sequences with equal moves, only the one that scores more is a leader" {
  problem = Reciprocal { divisors: [0.0, -0.0, 1.0] }
  (levels, rounds) = each((1, 3), (2, 2), (3, 2))
  var search = Search(problem, Settings { levels, rounds, learning_rate: 0.0 })
  for number in each([0.1, 0.5, 0.9], [0.5, 0.1, 0.9], [0.9, 0.1, 0.5], [0.9, 0.5, 0.1]) {
    search.step(() => number)
  }

  expect search.leaders().map(leader => leader.score) == [F64.infinity(), 1.0]
  expect search.leaders().all(leader => replay(problem, leader.moves) == leader.score)
}

test "a starting move teaches its own key, though an equal move is listed before it" {
  problem = Reciprocal { divisors: each([0.0, -0.0, -1.0], [-0.0, 0.0, -1.0]) }
  start = Sequence<Reciprocal> { score: F64.infinity(), moves: [0.0] }
  var search = Search.from_sequences(problem, [start], once)
  expect search.run(() => 0.9) == start
  expect search.weights()[(0.0).bits()] > 0.0 and search.weights()[(-0.0).bits()] < 0.0
}

test "a starting move that only equals a legal one keeps its own score, and teaches that one's key" {
  start = Sequence<Reciprocal> { score: F64.infinity(), moves: [0.0] }
  problem = Reciprocal { divisors: [1.0, -0.0] }
  var search = Search.from_sequences(problem, [start], once)
  expect search.run(() => 0.9) == start and search.leaders().size == 1
  expect search.weights() == Map.of_pairs([((1.0).bits(), -0.5), ((-0.0).bits(), 0.5)])
}

// One choice among offers, where the cheapest is best.
trait Priced: Equal + Copy + Owned { id_and_price(self) -> (Int, Int) uses nothing }

data Shop<T: Priced> { offers: List<T> }

Shop<T: Priced> is Problem {
  fn start(self) -> Int? { none }

  fn legal_moves(self, paid: Int?) -> List<T> {
    if paid is none { @offers } else { [] }
  }

  fn play(self, edit paid: Int?, offer: T) { paid = offer.id_and_price().1 }
  fn key(self, _paid: Int?, offer: T) -> Int { offer.id_and_price().0 }
  fn score(self, paid: Int?) -> Int { -(paid else panic("play hasn't ended")) }
}

data Offer { id: Int, price: Int }
type OfferById { id: Int, price: Int }

Offer is Priced {
  fn id_and_price(self) -> (Int, Int) { (@id, @price) }
}

OfferById is Priced {
  fn id_and_price(self) -> (Int, Int) { (@id, @price) }
}

OfferById is Equal {
  fn equals(self, other: OfferById) -> Bool { @id == other.id }
}

// Searches prices of 10 and 20, and starts a search of 50 and 30 from those leaders.
fn best_after_prices_rise<T: Priced>(offer: fn(Int, Int) -> T) -> Sequence<Shop<T>> {
  var first = Search(Shop { offers: [offer(0, 10), offer(1, 20)] }), rng = random.new(1)
  _ = first.run(() => rng.float())
  var second = Search.from_sequences(Shop { offers: [offer(0, 50), offer(1, 30)] }, first.leaders())
  second.run(() => rng.float())
}

test "an old price is refused if equality compares prices" {
  _ = best_after_prices_rise((id, price) => Offer { id, price }) catch SequenceError(e) {
    expect e == :does_not_replay(0, :illegal_move(0))
    return
  }

  panic("it was accepted")
}

test "a starting move is played as given, so it keeps its old price if equality ignores that" {
  best = best_after_prices_rise((id, price) => OfferById { id, price })
  expect best.score == -10 and best.moves[0].price == 10
}

// One forced move, which has no effect on the score.
data Constant { move: F64 }

Constant is Problem {
  fn start(self) -> Bool { false }

  fn legal_moves(self, has_moved: Bool) -> List<F64> {
    if has_moved { [] } else { [@move] }
  }

  fn play(self, edit has_moved: Bool, _move: F64) { has_moved = true }
  fn key(self, _has_moved: Bool, _move: F64) -> Int { 0 }
  fn score(self, _has_moved: Bool) -> F64 { 7.0 }
}

fn best_alone(move: F64) -> F64 {
  tasks.isolated(() => {
    var search = Search(Constant { move }, Settings { rounds: 1 })
    search.run(() => 0.5).score
  })
}

test "a search panics at a NaN move, and doesn't return a sequence that replay refuses" {
  nan = 0.0 / 0.0
  sim.allow_panics(1)
  expect replay(Constant { move: nan }, [nan]) fails :illegal_move(0)
  expect best_alone(1.0) == 7.0
  expect best_alone(nan) fails tasks.StopReport { .. }
}

test "a starting sequence with a NaN move is refused" {
  nan = 0.0 / 0.0
  start = Sequence<Constant> { score: 7.0, moves: [nan] }
  expect Search.from_sequences(Constant { move: nan }, [start]) fails SequenceError.does_not_replay(
    0,
    :illegal_move(0),
  )
}
