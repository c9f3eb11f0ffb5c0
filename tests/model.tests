// Compares the package with a plain version: a recursion that passes weights down by value, and
// plays a sequence again to learn from it.
import random { Rng }
import rollout { LearnFrom, Problem, Search, Sequence, Settings }
import ./helpers { Few, weighs }
import ./puzzles { Knapsack, picnic }

type Weights = Map<Int, F64>
data Found { score: Int, moves: List<Int> }

fn odds_of(
  knapsack: Knapsack,
  settings: Settings,
  weights: Weights,
  packed: List<Int>,
  move: Int,
) -> F64 {
  weight = weights.get(knapsack.key(packed, move)) else 0.0
  (weight + settings.hint_strength * knapsack.move_hint(packed, move)).exp()
}

// The legal moves that have fewer ahead of them than the shortlist has places.
fn options_of(knapsack: Knapsack, settings: Settings, packed: List<Int>) -> List<Int> {
  legal = knapsack.legal_moves(packed)
  places = settings.shortlist else return legal
  var options = List<Int>()
  for at, move in legal {
    hint = knapsack.move_hint(packed, move)
    higher = legal.count(other => knapsack.move_hint(packed, other) > hint)
    equal_and_earlier = legal[..at].count(other => knapsack.move_hint(packed, other) == hint)
    if higher + equal_and_earlier < places { options.push(move) }
  }

  options
}

fn plain_playout(knapsack: Knapsack, settings: Settings, weights: Weights, edit rng: Rng) -> Found {
  var packed = List<Int>()
  loop {
    options = options_of(knapsack, settings, packed)
    if options.is_empty() {
      return Found { score: knapsack.score(packed), moves: packed }
    }

    odds = options.map(move => odds_of(knapsack, settings, weights, packed, move))
    var left = if options.size == 1 { 0.0 } else { rng.float() * odds.sum() }, index = 0
    while left >= odds[index] {
      left -= odds[index]
      index += 1
    }

    packed.push(options[index])
  }
}

fn adapted(knapsack: Knapsack, settings: Settings, weights: Weights, examples: [Found]) -> Weights {
  rate = settings.learning_rate / F64(examples.size)
  var changes = Weights(), plays = Map<Int, Int>()
  for example in examples {
    for at, chosen in example.moves {
      packed = copy example.moves[..at]
      options = options_of(knapsack, settings, packed)
      if not options.has(chosen) { continue }
      total = options.sum(move => odds_of(knapsack, settings, weights, packed, move))
      if options.size > 1 { plays.increment(knapsack.key(packed, chosen)) }
      changes.get_or_insert(knapsack.key(packed, chosen), 0.0) += rate
      for move in options {
        chance = odds_of(knapsack, settings, weights, packed, move) / total
        changes.get_or_insert(knapsack.key(packed, move), 0.0) -= rate * chance
      }
    }
  }

  repeats_a_key = plays.any((_, count) => count > examples.size)
  var next = copy weights
  for key, change in changes {
    times = F64(plays.get(key) else 0) / F64(examples.size)
    divided = if times > 1.0 { change / times } else { change }
    falls_too_far = repeats_a_key and divided < -settings.learning_rate
    next.get_or_insert(key, 0.0) += if falls_too_far { -settings.learning_rate } else { divided }
  }

  next
}

// Returns the level's best sequence and its weights, and adds every playout to the history.
fn plain_search(
  knapsack: Knapsack,
  settings: Settings,
  level: Int,
  start: Weights,
  given: [Found],
  edit rng: Rng,
  edit history: List<Found>,
) -> (Found, Weights) {
  if level == 0 {
    found = plain_playout(knapsack, settings, start, edit rng)
    history.push(found)
    return (found, start)
  }

  var weights = copy start
  var best = best_few([], given, 1).first() else Found { score: Int.min_value(), moves: [] }
  first = history.size
  for _ in 0..settings.rounds {
    (found, _) = plain_search(knapsack, settings, level - 1, weights, [], edit rng, edit history)
    if found.score >= best.score { best = found }
    examples: List<Found> = match settings.learn_from {
      :best => [best]
      :all_leaders => best_few(history[first..], given, settings.leaders)
    }

    weights = adapted(knapsack, settings, weights, examples)
  }

  (best, weights)
}

// The best different sequences of all that were played or given. Among ties, the latest that was
// played comes first, and those that were given follow in their order.
fn best_few(history: [Found], given: [Found], count: Int) -> List<Found> {
  var different = List<Found>()
  for found in history.reversed() + given {
    if not different.has(found) { different.push(found) }
  }

  different.sort_by(found => -found.score)
  different.truncate(count)
  different
}

// A sequence for each seed, played with no regard for hints or the shortlist.
fn blind_sequences(knapsack: Knapsack, seeds: [u32]) -> List<Found> {
  seeds.map(seed => {
    var rng = random.new(seed)
    plain_playout(knapsack, Settings { hint_strength: 0.0 }, Weights(), edit rng)
  })
}

fn found_by(search: Search<Knapsack>) -> List<Found> {
  search.leaders().map(leader => Found { score: leader.score, moves: leader.moves })
}

// A knapsack's keys are from 0 to 3, and one that has no entry weighs 0.
fn every_weight(weights: Weights) -> List<(Int, F64)> {
  List.filled_by(4, key => (key, weights.get(key) else 0.0))
}

fn check_against_model(knapsack: Knapsack, settings: Settings, seed: u32, given: [Found] = []) {
  start = Map.of_pairs([(1, 0.5), (2, -0.25)])
  var model_rng = random.new(seed), history = List<Found>()
  (best, weights) =
    plain_search(knapsack, settings, settings.levels, start, given, edit model_rng, edit history)

  sequences = given.map(found => Sequence<Knapsack> { score: found.score, moves: found.moves })
  var search = if given.is_empty() {
    Search.from_weights(knapsack, start, settings)
  } else {
    Search.from_sequences(knapsack, sequences, settings, start)
  }

  expect found_by(search) == best_few([], given, settings.leaders) and search.weights() == start
  var rng = random.new(seed)
  for made in 1..=history.size {
    search.step(() => rng.float())
    leaders = found_by(search)
    expect leaders == best_few(history[..made], given, settings.leaders)
    expect search.best()?.moves == leaders[0].moves
  }

  expect search.is_finished() and search.best()?.moves == best.moves
  expect rng.next() == model_rng.next()

  // The two add in different orders, so their last digits may differ.
  expect weighs(Map.of_pairs(every_weight(search.weights())), every_weight(weights))
}

test "it matches the plain version on any knapsack" (
  knapsack: Knapsack,
  levels: Few,
  rounds: Few,
  leaders: Few,
  learn_from: LearnFrom,
  strength: u8,
  shortlist: Few?,
  seed: u32,
  starting_seeds: List<u32>,
) {
  hint_strength = F64(strength) / 64.0
  settings = Settings {
    levels,
    rounds,
    leaders,
    learning_rate: 0.5,
    learn_from,
    hint_strength,
    shortlist,
  }

  check_against_model(knapsack, settings, seed)
  check_against_model(knapsack, settings, seed, blind_sequences(knapsack, starting_seeds))
}

test "it matches the plain version on longer searches" {
  (levels, rounds) = each((1, 60), (2, 12), (3, 5), (7, 2))
  settings = Settings {
    levels,
    rounds,
    leaders: each(1, 5),
    learning_rate: each(0.1, 1.0),
    learn_from: each(LearnFrom.all),
  }

  check_against_model(picnic(), settings, each(1, 2))
}

test "it matches the plain version on longer searches with hints" {
  (levels, rounds) = each((1, 60), (2, 12), (3, 5))
  settings = Settings {
    levels,
    rounds,
    learn_from: each(LearnFrom.all),
    hint_strength: each(0.0, 0.7),
    shortlist: each(none, some(3)),
  }

  // With the second, some states have only hints of 0.
  check_against_model(picnic(each([1, -2, 0, 3, 1], [0, 0, 0, 0, 0, 0, 2])), settings, each(1, 2))
}

test "it matches the plain version on longer searches that start from sequences" {
  (levels, rounds) = each((1, 60), (2, 12), (3, 5))
  settings = Settings {
    levels,
    rounds,
    learn_from: each(LearnFrom.all),
    hint_strength: 0.7,
    shortlist: each(none, some(1), some(3)),
  }

  knapsack = picnic([1, -2, 0, 3, 1])
  given = blind_sequences(knapsack, List.filled_by(each(2, 12), seed => u32(seed)))
  check_against_model(knapsack, settings, each(1, 2), given)
}
