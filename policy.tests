import ./tests/helpers { Exponent, largest_fraction }

// Chooses among options that have these keys, and no hints.
fn Chooser.choose_key(edit self, keys: [K], weights: Weights<K>, random: fn() -> Fraction) -> Size {
  @choose(keys.size, option => keys[option], _ => 0.0, weights, 1.0, random)
}

fn choice_among(weights: [F64], fraction: Fraction) -> Size {
  keys = List.filled_by(weights.size, key => key)
  var chooser = Chooser<Int>.new()
  chooser.choose_key(keys, Weights(Map.of(keys, key => (key, weights[key]))), () => fraction)
}

// Each choice is its options' keys, and the index of the one that was taken.
fn trail_of(choices: [(List<Char>, Size)]) -> Trail<Char> {
  var trail = Trail<Char> {}
  for (keys, index) in choices {
    from = trail.keys.size
    trail.keys.extend(keys)
    trail.choices.push(Choice { from, to: trail.keys.size, chosen: from + index })
  }

  trail
}

fn nudged(
  weights: Map<Char, F64>,
  trail: Trail<Char>,
  rate: LearningRate,
  sequences: Count = 1,
) -> Map<Char, F64> {
  var next = Weights(weights)
  nudge(edit next, trail, sequences, rate, 1.0)
  next.to_map()
}

test "an option's chance is in proportion to e^weight, however heavy they all are" {
  base = each(0.0, 5000.0, -5000.0)
  weights = [base, base + F64(2).ln(), base + F64(5).ln()]
  var counts = [0; 3]
  for n in 0..800 { counts[choice_among(weights, (F64(n) + 0.5) / 800.0)] += 1 }
  expect counts == [100, 200, 500]
}

test "an option with no chance is never taken, even at the ends of the range" {
  most = F64.max_value()
  expect choice_among([-most, most, most, most, -most], 0.0) == 1
  expect choice_among([-most, most, most, most, -most], largest_fraction) == 3
}

test "a key that has no entry weighs 0" {
  weights = Weights(Map.of_pairs([('a', 0.0)]))
  var chooser = Chooser<Char>.new()
  expect chooser.choose_key(['a', 'b'], weights, () => 0.499) == 0
  expect chooser.choose_key(['a', 'b'], weights, () => 0.5) == 1
}

test "the trail has each choice that wasn't forced" {
  var chooser = Chooser<Char>.new()
  _ = chooser.choose_key(['a', 'b'], Weights(), () => 0.9)
  _ = chooser.choose_key(['c'], Weights(), () => panic("a forced move needs no random number"))
  _ = chooser.choose_key(['d', 'a', 'e'], Weights(), () => 0.5)
  expect chooser.into_trail() == trail_of([(['a', 'b'], 1), (['d', 'a', 'e'], 1)])
}

test "a trail that's extended has the choices of both" {
  var trail = trail_of([(['a', 'b'], 1)])
  trail.extend(trail_of([(['c', 'a', 'd'], 2), (['b', 'e'], 0)]))
  expect trail == trail_of([(['a', 'b'], 1), (['c', 'a', 'd'], 2), (['b', 'e'], 0)])
}

test "a nudge moves weight from the options to the one that was chosen" {
  weights = nudged(Map.of_pairs([('z', 7.0)]), trail_of([(['a', 'b', 'c', 'd'], 1)]), 2.0)
  expect weights == Map.of_pairs([('a', -0.5), ('b', 1.5), ('c', -0.5), ('d', -0.5), ('z', 7.0)])
}

test "every chance in a nudge comes from the weights before it" {
  weights = nudged(Map(), trail_of([(['a', 'b'], 0), (['a', 'b'], 0)]), 1.0)
  expect weights == Map.of_pairs([('a', 0.5), ('b', -1.0)])
}

test "options that share a key each give up their share" {
  weights = nudged(Map(), trail_of([(['a', 'a', 'a', 'b'], 0)]), 1.0)
  expect weights == Map.of_pairs([('a', 0.25), ('b', -0.25)])
}

test "a choice among options that all share a key counts as a play of it" {
  weights = nudged(Map(), trail_of([(['a', 'b'], 0), (['a', 'a'], 1)]), 1.0)
  expect weights == Map.of_pairs([('a', 0.25), ('b', -0.5)])
}

test "the largest weights stay finite at the largest rate" {
  most = F64.max_value()
  before = Map.of_pairs([('a', most), ('b', -most), ('c', -most)])
  weights = nudged(before, trail_of([(['a', 'b'], 0), (['b', 'c'], 0)]), 1e100)
  expect weights.all((_, weight) => weight.is_finite())
}

type Letter = Char where it is 'a'..='d'

// A choice's options are the key that was taken, and those that come before and after it.
data Pick { before: List<Letter>, taken: Letter, after: List<Letter> }

fn Pick.options(self) -> List<Char> { (@before + [@taken] + @after).map(key => Char(key)) }

test "at any rate, a key only gains if it's taken, and only loses if it's passed over" (
  start: [i16; 4],
  picks: List<Pick>,
  exponent: Exponent,
) {
  before = Map.of([0, 1, 2, 3], at => (['a', 'b', 'c', 'd'][at], F64(start[at])))
  trail = trail_of(picks.map(pick => (pick.options(), pick.before.size)))
  for key, weight in nudged(before, trail, F64(10).pow(F64(exponent))) {
    was_taken = picks.any(pick => pick.taken == key and pick.options().any(other => other != key))
    was_passed_over = picks.any(pick => pick.taken != key and pick.options().has(key))
    expect was_taken or weight <= before[key]
    expect was_passed_over or weight >= before[key]
  }
}

test "at any rate, choices that cancel out leave the weights as they were" (
  weight: i16,
  exponent: Exponent,
) {
  before = Map.of_pairs([('a', F64(weight)), ('b', F64(weight))])
  weights = nudged(before, trail_of([(['a', 'b'], 0), (['a', 'b'], 1)]), F64(10).pow(F64(exponent)))
  expect weights == before
}

// The usual algorithm's nudge, which divides nothing. It adds in the same order as the real one, so
// that they can be compared to the last digit.
fn undivided(weights: Map<Char, F64>, picks: [Pick], rate: F64) -> Map<Char, F64> {
  var changes = Map.of(weights.keys(), key => (key, 0.0))
  for pick in picks {
    keys = pick.options()
    heaviest = keys.map(key => weights[key]).max() else panic("a pick has an option")
    odds = keys.map(key => (weights[key] - heaviest).exp())
    for at, key in keys {
      if key == pick.taken { continue }
      share = odds[at] * (rate / odds.sum())
      changes[key] -= share
      changes[pick.taken] += share
    }
  }

  Map.of(weights.keys(), key => (key, weights[key] + changes[key]))
}

fn without_repeats(picks: [Pick]) -> List<Pick> {
  var kept = List<Pick>()
  for pick in picks {
    if not kept.any(earlier => earlier.taken == pick.taken) { kept.push(pick) }
  }

  kept
}

test "at any rate, a nudge is exactly the usual one if no sequence takes a key twice" (
  start: [i8; 4],
  first: List<Pick>,
  others: List<List<Pick>>,
  exponent: Exponent,
) {
  sequences = ([first] + others).map(picks => without_repeats(picks))
  picks = sequences.flat_map(picks => picks)
  trail = trail_of(picks.map(pick => (pick.options(), pick.before.size)))
  rate = F64(10).pow(F64(exponent))
  before = Map.of([0, 1, 2, 3], at => (['a', 'b', 'c', 'd'][at], F64(start[at]) / 16.0))
  expect nudged(before, trail, rate, sequences.size)
    == undivided(before, picks, share_of(rate, sequences.size))
}
