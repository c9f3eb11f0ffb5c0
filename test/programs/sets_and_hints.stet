// An unrelated claim, beside searches whose moves are Sets and whose hints may panic.
import local/rollout { Hint, Problem, Search, Settings }

// One move, which picks a team.
data Draft { teams: List<Set<Int>> }

Draft is Problem {
  fn start(self) -> Size? { none }

  fn legal_moves(self, team_size: Size?) -> List<Set<Int>> {
    if team_size is none { @teams } else { [] }
  }

  fn play(self, edit team_size: Size?, team: Set<Int>) { team_size = team.size }
  fn key(self, _team_size: Size?, team: Set<Int>) -> Int { team.size }
  fn score(self, team_size: Size?) -> List<Int> { [team_size else 0] }
}

// The same, with a hint that depends on the state and may be out of range.
data Scouted { draft: Draft, per_player: F64 }

Scouted is Problem {
  fn start(self) -> Size? { none }
  fn legal_moves(self, team_size: Size?) -> List<Set<Int>> { @draft.legal_moves(team_size) }
  fn play(self, edit team_size: Size?, team: Set<Int>) { team_size = team.size }
  fn key(self, _team_size: Size?, team: Set<Int>) -> Int { team.size }

  fn move_hint(self, team_size: Size?, team: Set<Int>) -> Hint {
    @per_player * F64(team.size - (team_size else 0))
  }

  fn score(self, team_size: Size?) -> List<Int> { [team_size else 0] }
}

// This has nothing to do with the search.
fn doubled(number: u8) -> Int {
  claim result >= number

  Int(number) * 2
}

fn main() {
  draft = Draft { teams: [Set.of([1]), Set.of([2, 3])] }
  var search = Search(draft)
  Console.print("{search.run(() => 0.5).score} {search.leaders().size} {doubled(2)}")

  var scouted = Search(Scouted { draft, per_player: 0.5 }, Settings { shortlist: 1 })
  Console.print("{scouted.run(() => 0.5).score} {scouted.leaders().size}")

  var again = Search.from_sequences(Scouted { draft, per_player: -0.5 }, scouted.leaders())
  Console.print("{again.run(() => 0.5).score} {again.leaders().size} {again.best()?.score else []}")
}
