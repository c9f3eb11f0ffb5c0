// An unrelated claim, beside a search whose moves are Maps and whose scores are lists of floats.
import local/rollout { Problem, Search }

data Pick { offers: List<Map<Int, Int>> }

Pick is Problem {
  fn start(self) -> Int? { none }
  fn legal_moves(self, size: Int?) -> List<Map<Int, Int>> { if size is none { @offers } else { [] } }
  fn play(self, edit size: Int?, offer: Map<Int, Int>) { size = offer.size }
  fn key(self, _size: Int?, offer: Map<Int, Int>) -> Int { offer.size }
  fn score(self, size: Int?) -> List<F64> { [F64(size else 0)] }
}

fn doubled(n: u8) -> Int {
  claim result >= n

  Int(n) * 2
}

fn main() {
  Console.print("{doubled(2)}")
  var search = Search(Pick { offers: [Map.of_pairs([(1, 1)])] })
  Console.print("{search.run(() => 0.5).score}")
}
