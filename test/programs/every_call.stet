// An unrelated claim, beside every public call, for moves and scores of many kinds.
import local/rollout { Problem, Search, Settings, replay }

// One move, which picks an offer and scores its prize.
data Stall<M: Equal + Copy + Owned, S: Ordered + Copy + Owned> { offer: M, prize: S }

Stall<M: Equal + Copy + Owned, S: Ordered + Copy + Owned> is Problem {
  fn start(self) -> Bool { false }

  fn legal_moves(self, has_picked: Bool) -> List<M> {
    if has_picked { [] } else { [@offer, @offer] }
  }

  fn play(self, edit has_picked: Bool, _offer: M) { has_picked = true }
  fn key(self, _has_picked: Bool, _offer: M) -> Text { "offer" }
  fn score(self, _has_picked: Bool) -> S { @prize }
}

// Some of the package's claims are false for this type, so no release could prove them.
type Roughly { value: F64 }

Roughly is Equal {
  fn equals(self, other: Roughly) -> Bool { (@value - other.value).abs() < 1.0 }
}

fn works<M: Equal + Copy + Owned, S: Ordered + Copy + Owned>(offer: M, prize: S) -> Bool {
  stall = Stall { offer, prize }
  var first = Search(stall, Settings { rounds: 2 })
  first.step(() => 0.5)
  var second = Search.from_weights(stall, first.weights(), Settings { rounds: 2 })
  _ = second.run(() => 0.5)
  var third = Search.from_sequences(stall, second.leaders(), Settings { rounds: 2 })
  best = third.run(() => 0.5)
  third.is_finished() and third.best() is not none and replay(stall, best.moves) == prize
}

fn doubled(number: u8) -> Int {
  claim result >= number

  Int(number) * 2
}

fn main() {
  results = [
    works(Map.of_pairs([(1, 0.5)]), [1.0].list()),
    works([Set.of([1])].list(), (true, 2.0, [3].list())),
    works(some((0.5, 'c')), [[1.0].list()].list()),
    works(Roughly { value: 1.0 }, 2s),
  ]

  Console.print("{results.all(result => result)} {doubled(2)}")
}
