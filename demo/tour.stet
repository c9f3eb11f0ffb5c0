// A problem for the search: visit every stop once and come back, by the shortest way.
import rollout { Hint, Problem }

pub data Stop { x: F64, y: F64 }

// The tour starts and ends at stop 0.
pub data Tour { stops: List<Stop> } where not stops.is_empty()

// Stops are named by their indexes.
pub type Progress { at: Int, unvisited: List<Int>, length: F64 }

pub Tour is Problem {
  fn start(self) -> Progress {
    Progress { at: 0, unvisited: List.filled_by(@stops.size - 1, n => n + 1), length: 0.0 }
  }

  fn legal_moves(self, progress: Progress) -> List<Int> { progress.unvisited }

  fn play(self, edit progress: Progress, next: Int) {
    progress.length += @distance(progress.at, next)
    progress.unvisited.retain(stop => stop != next)
    progress.at = next
  }

  // A road is as good in one direction as in the other, and early in the tour as late.
  fn key(self, progress: Progress, next: Int) -> (Int, Int) {
    (min(progress.at, next), max(progress.at, next))
  }

  // A near stop is a better next stop than a far one.
  fn move_hint(self, progress: Progress, next: Int) -> Hint { -@distance(progress.at, next) }

  // The search looks for high scores, so a length counts against it.
  fn score(self, progress: Progress) -> F64 { -(progress.length + @distance(progress.at, 0)) }
}

// Returns a square grid of stops that are 1 apart. If the side is even, the shortest tour is as
// long as there are stops.
pub fn Tour.grid(side: Size) -> Tour {
  require side >= 1

  Tour { stops: List.filled_by(side * side, n => Stop { x: F64(n % side), y: F64(n / side) }) }
}

fn Tour.distance(self, from: Int, to: Int) -> F64 {
  (dx, dy) = (@stops[to].x - @stops[from].x, @stops[to].y - @stops[from].y)
  (dx * dx + dy * dy).sqrt()
}
