// Looks for the shortest tour of a 6 by 6 grid, which is 36 long, and reports as it goes.
import random
import rollout { Search, Sequence, Settings }
import ./tour { Tour }

fn length_of(tour: Sequence<Tour>) -> Text { (-tour.score).to_fixed(2) }

fn main() {
  settings = Settings { levels: 3, rounds: 40, leaders: 3, learn_from: :all_leaders }
  var search = Search(Tour.grid(6), settings), rng = random.new(1)
  while not search.is_finished() {
    search.step(() => rng.float())
    if search.playouts % 8000 == 0 and search.best() is some(best) {
      Console.print("after {search.playouts} playouts: {length_of(best)}")
    }
  }

  for leader in search.leaders() { Console.print("{length_of(leader)} by {leader.moves}") }
}
