// This claim rests on the package's too, and its scores are slow for the prover to compare.
import local/rollout { Problem, Search, Sequence, Settings, replay }

type Score = (Bool, F64, List<Int>)

// Two moves, each of which says a word.
data Speech { words: List<Text>, prizes: Map<Size, Score>, otherwise: Score }

Speech is Problem {
  fn start(self) -> List<Text> { [] }
  fn legal_moves(self, said: List<Text>) -> List<Text> { if said.size < 2 { @words } else { [] } }
  fn play(self, edit said: List<Text>, word: Text) { said.push(word) }
  fn key(self, said: List<Text>, _word: Text) -> Int { said.size }
  fn score(self, said: List<Text>) -> Score { @prizes.get(said.size) else @otherwise }
}

fn best_of(speech: Speech) -> Sequence<Speech> {
  claim if succeeds { replay(speech, result.moves) == result.score }

  var search = Search.from_sequences(speech, [], Settings { rounds: 3 })
  search.run(() => 0.5)
}

fn main() {
  best = best_of(Speech { words: ["a"], prizes: Map(), otherwise: (true, 2.0, [3]) })
  Console.print("{best.score}")
}
