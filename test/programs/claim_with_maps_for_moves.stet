// This claim rests on the package's too, and its moves are slow for the prover to compare.
import local/rollout { Problem, Search, Sequence, Settings, replay }

type Order = Map<Int, Int>

// Two moves, each of which places an order.
data Market { orders: List<Order>, prizes: Map<Size, List<F64>>, otherwise: List<F64> }

Market is Problem {
  fn start(self) -> List<Order> { [] }

  fn legal_moves(self, placed: List<Order>) -> List<Order> {
    if placed.size < 2 { @orders } else { [] }
  }

  fn play(self, edit placed: List<Order>, order: Order) { placed.push(order) }
  fn key(self, placed: List<Order>, _order: Order) -> Int { placed.size }
  fn score(self, placed: List<Order>) -> List<F64> { @prizes.get(placed.size) else @otherwise }
}

fn best_of(market: Market) -> Sequence<Market> {
  claim if succeeds { replay(market, result.moves) == result.score }

  var search = Search.from_sequences(market, [], Settings { rounds: 3 })
  search.run(() => 0.5)
}

fn main() {
  best = best_of(Market { orders: [Map.of_pairs([(1, 1)])], prizes: Map(), otherwise: [1.5] })
  Console.print("{best.score}")
}
