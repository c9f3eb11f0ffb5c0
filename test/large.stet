// Runs searches that are too large for the other tests, in each direction that one can grow.
import random
import rollout { Hint, Problem, Search, Sequence, Settings, replay }
import ../demo/tour { Tour }

// Plays `length` moves, each of them one of `width` numbers, and scores their sum.
data Corridor { length: Int, width: Size, keys_repeat: Bool = false }
data Position { depth: Int, sum: Int }

Corridor is Problem {
  fn start(self) -> Position { Position { depth: 0, sum: 0 } }

  fn legal_moves(self, position: Position) -> List<Int> {
    if position.depth < @length { List.filled_by(@width, n => n) } else { [] }
  }

  fn play(self, edit position: Position, n: Int) {
    position = Position { depth: position.depth + 1, sum: position.sum + n }
  }

  // Unless the key is just the number, few come up twice, so the weights keep growing in number.
  fn key(self, position: Position, n: Int) -> (Int, Int) {
    if @keys_repeat { (0, n) } else { (position.depth, position.sum + n) }
  }

  fn score(self, position: Position) -> Int { position.sum }
}

// The same, with hints that are in no order and often tie.
data Signposted { corridor: Corridor }

Signposted is Problem {
  fn start(self) -> Position { @corridor.start() }
  fn legal_moves(self, position: Position) -> List<Int> { @corridor.legal_moves(position) }
  fn play(self, edit position: Position, n: Int) { @corridor.play(edit position, n) }
  fn key(self, position: Position, n: Int) -> (Int, Int) { @corridor.key(position, n) }

  fn move_hint(self, position: Position, n: Int) -> Hint {
    F64((position.depth + n) * 7919 % 1009) / 100.0
  }

  fn score(self, position: Position) -> Int { @corridor.score(position) }
}

fn solve<P: Problem + Copy>(name: Str, problem: P, settings: Settings) -> P.Score {
  start = Clock.monotonic()
  var search = Search(problem, settings), rng = random.new(1)
  best = search.run(() => rng.float())
  for leader in search.leaders() {
    if replay(problem, leader.moves) != leader.score { panic("a leader doesn't replay") }
  }

  if search.weights().any((_, weight) => not weight.is_finite()) { panic("a weight isn't finite") }
  Console.print("{name}: {search.playouts} playouts in {Clock.monotonic() - start}")
  best.score
}

fn restart<P: Problem + Copy>(name: Str, problem: P, plans: [List<P.Move>], settings: Settings) {
  given = plans.map(moves => Sequence<P> { score: replay(problem, moves), moves })
  start = Clock.monotonic()
  var search = Search.from_sequences(problem, given, settings), rng = random.new(1)
  best = search.run(() => rng.float())
  if given.any(sequence => sequence.score > best.score) { panic("a starting sequence was lost") }
  Console.print("{name}: {search.playouts} playouts in {Clock.monotonic() - start}")
}

fn main() {
  _ = solve("long", Corridor { length: 100_000, width: 2 }, Settings { rounds: 3 })
  _ = solve("wide", Corridor { length: 2, width: 100_000 }, Settings { rounds: 3 })
  _ = solve("deep", Corridor { length: 5, width: 5 }, Settings { levels: 100_000, rounds: 1 })
  _ = solve("crowded", Corridor { length: 20, width: 5 }, Settings { leaders: 1000 })
  from_all = Settings { rounds: 3, learn_from: :all_leaders }
  _ = solve("long, from all leaders", Corridor { length: 100_000, width: 2 }, from_all)
  repeating = Corridor { length: 100_000, width: 2, keys_repeat: true }
  _ = solve("long, with two keys", repeating, Settings { rounds: 3 })
  _ = solve("long, with two keys, from all leaders", repeating, from_all)
  _ = solve("many", Corridor { length: 4, width: 3 }, Settings { levels: 3 })

  long = Signposted { corridor: Corridor { length: 100_000, width: 3 } }
  _ = solve("long, with hints, from all leaders", long, from_all)
  _ = solve("long, with a shortlist", long, Settings { rounds: 3, shortlist: 2 })
  wide = Signposted { corridor: Corridor { length: 2, width: 100_000 } }
  _ = solve("wide, with hints", wide, Settings { rounds: 3 })
  _ = solve("wide, with a short shortlist", wide, Settings { rounds: 3, shortlist: 5 })
  _ = solve("wide, with a long shortlist", wide, Settings { rounds: 3, shortlist: 50_000 })

  plans = List.filled_by(3, n => List.filled(100_000, n))
  restart("long, from sequences", long, plans, Settings { rounds: 3, shortlist: 2 })
  restart("wide, from sequences", wide, [[99_999, 99_998], [0, 5]], from_all)
  many_plans = List.filled_by(100_000, n => List.filled_by(5, at => n / Int(10).pow(at) % 10))
  digits = Corridor { length: 5, width: 10 }
  restart("from many sequences", digits, many_plans, Settings { leaders: 1000 })

  unhinted = Settings { levels: 3, rounds: 30, learn_from: :all_leaders, hint_strength: 0.0 }
  score = solve("tour", Tour.grid(6), unhinted)
  if score < -36.0 * 1.1 { panic("the tour is over 10% longer than the shortest") }
}
