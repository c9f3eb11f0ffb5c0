#!/bin/sh
# A program that has a claim of its own proves some of the package's again, for its own types. If
# they don't go through, it can't be released. Collections are the hardest types for those proofs.
set -eu

package=$PWD
program=$(mktemp -d)
trap 'rm -rf "$program"' EXIT
cd "$program"

stet new . tool empty > /dev/null
rm -f src/*.tests
cat > src/main.stet <<'END'
import local/rollout { Hint, Problem, Search, Settings }

// One move, which picks a team.
data Draft { teams: List<Set<Int>> }

Draft is Problem {
  fn start(self) -> Size? { none }

  fn legal_moves(self, team_size: Size?) -> List<Set<Int>> {
    if team_size is none { @teams } else { [] }
  }

  fn play(self, edit team_size: Size?, team: Set<Int>) { team_size = team.size }
  fn key(self, _team_size: Size?, team: Set<Int>) -> Int { team.size }
  fn score(self, team_size: Size?) -> List<Int> { [team_size else 0] }
}

// The same, with a hint that depends on the state and may be out of range.
data Scouted { draft: Draft, per_player: F64 }

Scouted is Problem {
  fn start(self) -> Size? { none }
  fn legal_moves(self, team_size: Size?) -> List<Set<Int>> { @draft.legal_moves(team_size) }
  fn play(self, edit team_size: Size?, team: Set<Int>) { team_size = team.size }
  fn key(self, _team_size: Size?, team: Set<Int>) -> Int { team.size }

  fn move_hint(self, team_size: Size?, team: Set<Int>) -> Hint {
    @per_player * F64(team.size - (team_size else 0))
  }

  fn score(self, team_size: Size?) -> List<Int> { [team_size else 0] }
}

// This has nothing to do with the search.
fn doubled(number: u8) -> Int {
  claim result >= number

  Int(number) * 2
}

fn main() {
  draft = Draft { teams: [Set.of([1]), Set.of([2, 3])] }
  var search = Search(draft)
  Console.print("{search.run(() => 0.5).score} {search.leaders().size} {doubled(2)}")

  var scouted = Search(Scouted { draft, per_player: 0.5 }, Settings { shortlist: 1 })
  Console.print("{scouted.run(() => 0.5).score} {scouted.leaders().size}")

  var again = Search.from_sequences(Scouted { draft, per_player: -0.5 }, scouted.leaders())
  Console.print("{again.run(() => 0.5).score} {again.leaders().size} {again.best()?.score else []}")
}
END

stet add "$package" local/rollout
stet release

cat > src/main.stet <<'END'
import local/rollout { Problem, Search }

data Pick { offers: List<Map<Int, Int>> }

Pick is Problem {
  fn start(self) -> Int? { none }
  fn legal_moves(self, size: Int?) -> List<Map<Int, Int>> { if size is none { @offers } else { [] } }
  fn play(self, edit size: Int?, offer: Map<Int, Int>) { size = offer.size }
  fn key(self, _size: Int?, offer: Map<Int, Int>) -> Int { offer.size }
  fn score(self, size: Int?) -> List<F64> { [F64(size else 0)] }
}

fn doubled(n: u8) -> Int {
  claim result >= n

  Int(n) * 2
}

fn main() {
  Console.print("{doubled(2)}")
  var search = Search(Pick { offers: [Map.of_pairs([(1, 1)])] })
  Console.print("{search.run(() => 0.5).score}")
}
END

stet release
[ "$(out/main)" = "$(printf '4\n[1]')" ]
