// This claim does rest on the package's, so those have to go through for its types.
import local/rollout { Problem, Search, Sequence, Settings, replay }

data Shop { offers: List<Offer> }
type Offer { id: Int, price: F64 }

Offer is Equal {
  fn equals(self, other: Offer) -> Bool { @id == other.id }
}

Shop is Problem {
  fn start(self) -> F64? { none }

  fn legal_moves(self, paid: F64?) -> List<Offer> {
    if paid is none { @offers } else { [] }
  }

  fn play(self, edit paid: F64?, offer: Offer) { paid = offer.price }
  fn key(self, _paid: F64?, offer: Offer) -> Int { offer.id }
  fn score(self, paid: F64?) -> List<F64> { [-(paid else 0.0)] }
}

fn cheapest(shop: Shop) -> Sequence<Shop> {
  claim if succeeds { replay(shop, result.moves) == result.score }

  var search = Search.from_sequences(shop, [], Settings { rounds: 3 })
  search.run(() => 0.5)
}

fn main() {
  best = cheapest(Shop { offers: [Offer { id: 0, price: 10.0 }] })
  Console.print("{best.score}")
}
