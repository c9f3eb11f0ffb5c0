// What the tests share, apart from the problems in puzzles.tests.
import rollout { Fraction, LearnFrom, Problem, Search, Sequence, Settings }

pub const ln_3 = F64(3).ln()
pub const largest_fraction = 1.0 - F64.epsilon() / 2.0

// A search of one playout.
pub const once = Settings { levels: 1, rounds: 1 }

// Types for a test's generated inputs. A learning rate is 10 to the power of an Exponent.
pub type Few = Int where 1 <= it <= 3
pub type Exponent = Int where -3 <= it <= 99

// Generated settings, for a search that ends soon.
pub data Small { levels: Few, rounds: Few, leaders: Few, learn_from: LearnFrom, shortlist: Few? }

pub fn Small.settings(self) -> Settings {
  Small { levels, rounds, leaders, learn_from, shortlist } = self
  Settings { levels, rounds, leaders, learn_from, shortlist }
}

pub data Outcome<P: Problem> { moves: List<P.Move>, weights: Map<P.Key, F64> }

// Runs a new search on exactly these random numbers, from any starting weights and sequences.
pub fn searched<P: Problem>(
  take problem: P,
  numbers: [Fraction],
  settings: Settings = once,
  start: [(P.Key, F64)] = [],
  given: [Sequence<P>] = [],
) -> Outcome<P> {
  var search = if not given.is_empty() {
    Search.from_sequences(problem, given, settings, Map.of_pairs(start))
  } else if not start.is_empty() {
    Search.from_weights(problem, Map.of_pairs(start), settings)
  } else {
    Search(problem, settings)
  }

  best = run_on(edit search, numbers)
  Outcome { moves: best.moves, weights: search.weights() }
}

// Runs a search to its end. It has to draw all of these random numbers, and no more.
pub fn run_on<P: Problem>(edit search: Search<P>, numbers: [Fraction]) -> Sequence<P> {
  var left = numbers.reversed()
  best = search.run(() => left.pop() else panic("it drew too many random numbers"))
  expect left.is_empty()
  best
}

// Whether these keys, and no others, have an entry, and each weighs this much to within 1e-9.
pub fn weighs<K: Key + Copy + Owned>(weights: Map<K, F64>, expected: [(K, F64)]) -> Bool {
  weights.size == expected.size
    and expected.all(((key, weight)) => (weights[key] - weight).abs() < 1e-9)
}

// The weights in their order, for comparing to the last digit.
pub fn bits_of<P: Problem>(search: Search<P>) -> List<(P.Key, u64)> {
  search.weights().map((key, weight) => (key, weight.bits()))
}
