#!/bin/sh
# Releases programs that have claims of their own. One whose claims aren't about the search mustn't
# have to prove any of the package's again, since that's slow, and may fail for its types.
set -eu

package=$PWD
program=$(mktemp -d)
trap 'rm -rf "$program"' EXIT
cd "$program"

# Checks that the program is released, with just its one claim listed as proved, and prints these
# lines.
expect_printed() {
  verdict=$(stet release 2>&1) || { echo "$verdict"; exit 1; }
  echo "$verdict"
  echo "$verdict" | grep -q '^Proved  *1 claim,' || { echo "it had to prove the package's"; exit 1; }
  printed=$(out/main)
  echo "$printed"
  [ "$printed" = "$(printf '%s\n' "$@")" ]
}

stet new . tool empty > /dev/null
rm -f src/*.tests
cat > src/main.stet <<'END'
import local/rollout { Hint, Problem, Search, Settings }

// One move, which picks a team.
data Draft { teams: List<Set<Int>> }

Draft is Problem {
  fn start(self) -> Size? { none }

  fn legal_moves(self, team_size: Size?) -> List<Set<Int>> {
    if team_size is none { @teams } else { [] }
  }

  fn play(self, edit team_size: Size?, team: Set<Int>) { team_size = team.size }
  fn key(self, _team_size: Size?, team: Set<Int>) -> Int { team.size }
  fn score(self, team_size: Size?) -> List<Int> { [team_size else 0] }
}

// The same, with a hint that depends on the state and may be out of range.
data Scouted { draft: Draft, per_player: F64 }

Scouted is Problem {
  fn start(self) -> Size? { none }
  fn legal_moves(self, team_size: Size?) -> List<Set<Int>> { @draft.legal_moves(team_size) }
  fn play(self, edit team_size: Size?, team: Set<Int>) { team_size = team.size }
  fn key(self, _team_size: Size?, team: Set<Int>) -> Int { team.size }

  fn move_hint(self, team_size: Size?, team: Set<Int>) -> Hint {
    @per_player * F64(team.size - (team_size else 0))
  }

  fn score(self, team_size: Size?) -> List<Int> { [team_size else 0] }
}

// This has nothing to do with the search.
fn doubled(number: u8) -> Int {
  claim result >= number

  Int(number) * 2
}

fn main() {
  draft = Draft { teams: [Set.of([1]), Set.of([2, 3])] }
  var search = Search(draft)
  Console.print("{search.run(() => 0.5).score} {search.leaders().size} {doubled(2)}")

  var scouted = Search(Scouted { draft, per_player: 0.5 }, Settings { shortlist: 1 })
  Console.print("{scouted.run(() => 0.5).score} {scouted.leaders().size}")

  var again = Search.from_sequences(Scouted { draft, per_player: -0.5 }, scouted.leaders())
  Console.print("{again.run(() => 0.5).score} {again.leaders().size} {again.best()?.score else []}")
}
END

stet add "$package" local/rollout
expect_printed '[2] 1 4' '[2] 1' '[2] 2 [2]'

cat > src/main.stet <<'END'
import local/rollout { Problem, Search }

data Pick { offers: List<Map<Int, Int>> }

Pick is Problem {
  fn start(self) -> Int? { none }
  fn legal_moves(self, size: Int?) -> List<Map<Int, Int>> { if size is none { @offers } else { [] } }
  fn play(self, edit size: Int?, offer: Map<Int, Int>) { size = offer.size }
  fn key(self, _size: Int?, offer: Map<Int, Int>) -> Int { offer.size }
  fn score(self, size: Int?) -> List<F64> { [F64(size else 0)] }
}

fn doubled(n: u8) -> Int {
  claim result >= n

  Int(n) * 2
}

fn main() {
  Console.print("{doubled(2)}")
  var search = Search(Pick { offers: [Map.of_pairs([(1, 1)])] })
  Console.print("{search.run(() => 0.5).score}")
}
END

expect_printed 4 '[1]'

# This makes every public call, for moves and scores of many kinds.
cat > src/main.stet <<'END'
import local/rollout { Problem, Search, Settings, replay }

// One move, which picks an offer and scores its prize.
data Stall<M: Equal + Copy + Owned, S: Ordered + Copy + Owned> { offer: M, prize: S }

Stall<M: Equal + Copy + Owned, S: Ordered + Copy + Owned> is Problem {
  fn start(self) -> Bool { false }

  fn legal_moves(self, has_picked: Bool) -> List<M> {
    if has_picked { [] } else { [@offer, @offer] }
  }

  fn play(self, edit has_picked: Bool, _offer: M) { has_picked = true }
  fn key(self, _has_picked: Bool, _offer: M) -> Text { "offer" }
  fn score(self, _has_picked: Bool) -> S { @prize }
}

// Some of the package's claims are false for this type, so no release could prove them.
type Roughly { value: F64 }

Roughly is Equal {
  fn equals(self, other: Roughly) -> Bool { (@value - other.value).abs() < 1.0 }
}

fn works<M: Equal + Copy + Owned, S: Ordered + Copy + Owned>(offer: M, prize: S) -> Bool {
  stall = Stall { offer, prize }
  var first = Search(stall, Settings { rounds: 2 })
  first.step(() => 0.5)
  var second = Search.from_weights(stall, first.weights(), Settings { rounds: 2 })
  _ = second.run(() => 0.5)
  var third = Search.from_sequences(stall, second.leaders(), Settings { rounds: 2 })
  best = third.run(() => 0.5)
  third.is_finished() and third.best() is not none and replay(stall, best.moves) == prize
}

fn doubled(number: u8) -> Int {
  claim result >= number

  Int(number) * 2
}

fn main() {
  results = [
    works(Map.of_pairs([(1, 0.5)]), [1.0].list()),
    works([Set.of([1])].list(), (true, 2.0, [3].list())),
    works(some((0.5, 'c')), [[1.0].list()].list()),
    works(Roughly { value: 1.0 }, 2s),
  ]

  Console.print("{results.all(result => result)} {doubled(2)}")
}
END

expect_printed 'true 4'

# This claim does rest on the package's, so those have to go through for its types.
cat > src/main.stet <<'END'
import local/rollout { Problem, Search, Sequence, Settings, replay }

data Shop { offers: List<Offer> }
type Offer { id: Int, price: F64 }

Offer is Equal {
  fn equals(self, other: Offer) -> Bool { @id == other.id }
}

Shop is Problem {
  fn start(self) -> F64? { none }

  fn legal_moves(self, paid: F64?) -> List<Offer> {
    if paid is none { @offers } else { [] }
  }

  fn play(self, edit paid: F64?, offer: Offer) { paid = offer.price }
  fn key(self, _paid: F64?, offer: Offer) -> Int { offer.id }
  fn score(self, paid: F64?) -> List<F64> { [-(paid else 0.0)] }
}

fn cheapest(shop: Shop) -> Sequence<Shop> {
  claim if succeeds { replay(shop, result.moves) == result.score }

  var search = Search.from_sequences(shop, [], Settings { rounds: 3 })
  search.run(() => 0.5)
}

fn main() {
  best = cheapest(Shop { offers: [Offer { id: 0, price: 10.0 }] })
  Console.print("{best.score}")
}
END

expect_printed '[-10]'
