// How weights and hints steer random play, and how the weights learn from it.
//
// An option's chance is in proportion to e^(weight + strength * hint), and a key that has no entry
// weighs 0.

pub type Count = Int where it >= 1

// A random number.
pub type Fraction = F64 where 0.0 <= it < 1.0

// The upper limit is far too small to carry a finite weight over to infinity.
pub type LearningRate = F64 where 0.0 <= it <= 1e100

// With these limits, a strength times the gap between two hints is far from overflowing.
pub type Hint = F64 where -1e100 <= it <= 1e100
pub type HintStrength = F64 where 0.0 <= it <= 1e100

// Divides a rate into equal shares, and returns one of them. It isn't a LearningRate, since that
// range would be a guard that needs claims, which test/guards.sh rules out.
fn share_of(rate: LearningRate, shares: Size) -> F64 {
  require shares >= 1
  claim identical(result, rate / F64(shares)) and 0.0 <= result <= 1e100
  claim if shares == 1 { identical(result, rate) } by { prove identical(rate / 1.0, rate) }

  rate / F64(shares)
}

// Copies share the starting weights, since there may be millions that play never reaches.
pub type Weights<K: Key + Copy + Owned> {
  starting: Frozen<Map<K, F64>>,
  // The keys that a nudge has touched. Their weights take the place of any starting ones.
  learned: Map<K, F64>,
  // Room for a nudge to add up a number for each learned key. It means nothing between nudges. It's
  // kept because a nudge touches few of the keys, and a Map of just those is much slower.
  scratch: List<F64> = [],
}

pub fn Weights.new(take starting: Map<K, F64> = Map()) -> Weights<K> {
  Weights { starting: Frozen.of(starting), learned: Map() }
}

pub fn Weights.of(self, key: K) -> F64 { @learned.get(key) else @starting.get(key) else 0.0 }

// Returns the starting keys in their order, and then the others.
pub fn Weights.to_map(self) -> Map<K, F64> {
  claim every key: K { identical(result.get(key) else 0.0, @of(key)) }
  claim if @learned.is_empty() { identical(result, @starting.value) }

  if @learned.is_empty() { return @starting.value }
  if @starting.is_empty() { return @learned }
  var all = copy @starting.value
  for key, weight in @learned { all[key] = weight }
  all
}

// Returns the key's position in `learned`. If it's new there, it's added at the weight that it has.
inline fn Weights.position_of(edit self, key: K) -> Size {
  @learned.position(key) else @learned.position_or_insert(key, @starting.get(key) else 0.0)
}

// The choices that were made in some play, so that learning from it needn't play it again.
pub type Trail<K: Key + Copy + Owned> {
  keys: List<K> = [],
  // One for each key, up to the end of the last choice that had a hint other than 0. So a problem
  // that gives none pays nothing for them.
  hints: List<Hint> = [],
  choices: List<Choice> = [],
} where every at in 0..choices.size { choices[at].to <= keys.size }

// The options were keys[from..to], and keys[chosen] was taken.
type Choice { from: Size, to: Size, chosen: Size } where from <= chosen < to

pub fn Trail.new() -> Trail<K> { Trail {} }

// Adds a choice among this many options, and returns the one that `pick` takes, given their keys
// and hints. It's inline so that the closures' indexes can be proved.
pub inline fn Trail.add_choice(
  edit self,
  count: Size,
  key_of: fn(Size) -> K,
  hint_of: fn(Size) -> Hint,
  pick: fn([K], [Hint]) -> Size,
) -> Size {
  require count >= 1
  claim result < count

  // There's nothing to pick, or to learn from, if a move is forced.
  if count == 1 { return 0 }

  from = @keys.size
  edit keys = @keys
  keys.reserve(count)
  for option in 0..count {
    set_hint(edit @hints, from + option, hint_of(option), end: from + count)
    keys.push(key_of(option))
  }

  to = @keys.size
  picked = pick(@keys[from..to], @hints_between(from, to))
  @choices.push(Choice { from, to, chosen: from + picked })
  picked
}

pub fn Trail.extend(edit self, other: Trail<K>) {
  offset = @keys.size
  @keys.extend(other.keys)
  for at, hint in other.hints {
    set_hint(edit @hints, offset + at, hint, end: offset + other.hints.size)
  }

  for Choice { from, to, chosen } in other.choices {
    @choices.push(Choice { from: offset + from, to: offset + to, chosen: offset + chosen })
  }
}

// Gives the key at this index its hint. Unless that's 0, every key before `end` then has one. It
// isn't a method, since an unoptimized build would test the Trail's `where` on every call.
inline fn set_hint(edit hints: List<Hint>, at: Size, hint: Hint, end: Size) {
  if hint == 0.0 { return }
  hints.grow_to(end, 0.0)
  hints[at] = hint
}

// Returns the hints of a choice's options. That may be empty, if they're all 0.
inline fn Trail.hints_between(self, from: Size, to: Size) -> [Hint] {
  if to <= @hints.size { @hints[from..to] } else { [] }
}

// Makes weighted random choices, and keeps a trail of them.
pub type Chooser<K: Key + Copy + Owned> { trail: Trail<K> = Trail {}, odds: List<F64> = [] }

pub fn Chooser.new() -> Chooser<K> { Chooser {} }

// Returns one of this many options, which are numbered from 0.
pub inline fn Chooser.choose(
  edit self,
  count: Size,
  key_of: fn(Size) -> K,
  hint_of: fn(Size) -> Hint,
  weights: Weights<K>,
  strength: HintStrength,
  random: fn() -> Fraction,
) -> Size {
  require count >= 1
  claim result < count

  edit odds = @odds
  @trail.add_choice(count, key_of, hint_of, (keys, hints) => {
    odds.clear()
    for key in keys { odds.push(weights.of(key)) }
    total = weights_to_odds(edit odds, hints, strength)
    index_at(odds, random() * total)
  })
}

pub fn Chooser.into_trail(take self) -> Trail<K> { @trail }

// Shifts weight toward the choices in a trail, which holds those of this many sequences. Each
// sequence gets an equal share of the rate.
pub fn nudge<K: Key + Copy + Owned>(
  edit weights: Weights<K>,
  trail: Trail<K>,
  sequences: Size,
  rate: LearningRate,
  strength: HintStrength,
) {
  require sequences >= 1

  // From here on, each key in the trail is known by its position in the weights.
  positions = trail.keys.map(key => weights.position_of(key))
  weights.scratch.grow_to(weights.learned.size, 0.0)
  repeats = find_repeats(edit weights.scratch, trail, positions, sequences)

  edit changes = weights.scratch
  share = share_of(rate, sequences)
  add_up_changes(edit changes, weights.learned, trail, positions, share, strength)
  if not repeats.is_empty() { damp(edit changes, positions, repeats, rate) }
  apply(edit weights.learned, edit changes, positions)
}

// A key that the sequences played more than once on average. It's the trail's key at this index.
type Repeat { at: Size, mean_plays: F64 }

inline fn find_repeats<K: Key + Copy + Owned>(
  edit plays: [F64],
  trail: Trail<K>,
  positions: [Size],
  sequences: Size,
) -> List<Repeat> {
  for choice in trail.choices { plays[positions[choice.chosen]] = 0.0 }
  for choice in trail.choices { plays[positions[choice.chosen]] += 1.0 }
  var repeats = List<Repeat>()
  for choice in trail.choices {
    // A count is cleared as it's read, so that its key is only listed once.
    count = replace(edit plays[positions[choice.chosen]], 0.0)
    if count > F64(sequences) {
      repeats.push(Repeat { at: choice.chosen, mean_plays: count / F64(sequences) })
    }
  }

  repeats
}

// At each choice, every other key hands the chosen one `share` times its chance. Changes are added
// up apart from the weights, since large ones that cancel out would round a weight away.
internal inline fn add_up_changes<K: Key + Copy + Owned>(
  edit changes: [F64],
  weights: Map<K, F64>,
  trail: Trail<K>,
  positions: [Size],
  share: F64,
  strength: HintStrength,
) {
  require positions.size == trail.keys.size
  require every position in positions { position < min(changes.size, weights.size) }

  for position in positions { changes[position] = 0.0 }
  var odds = positions.map(position => weights.value_at(position))
  for choice in trail.choices {
    hints = trail.hints_between(choice.from, choice.to)
    share_per_odds = share / weights_to_odds(edit odds[choice.from..choice.to], hints, strength)
    chosen = positions[choice.chosen]
    var chosen_change = changes[chosen]
    for at in choice.from..choice.to {
      if positions[at] == chosen { continue }
      handed = odds[at] * share_per_odds
      changes[positions[at]] -= handed
      chosen_change += handed
    }

    changes[chosen] = chosen_change
  }
}

// A repeated key's many gains would overshoot, so its change is divided by its plays. And a key
// that was passed over each time would be lost to the search, so none falls by more than the rate.
inline fn damp(edit changes: [F64], positions: [Size], repeats: [Repeat], rate: LearningRate) {
  for repeat in repeats { changes[positions[repeat.at]] /= repeat.mean_plays }
  for position in positions {
    if changes[position] < -rate { changes[position] = -rate }
  }
}

inline fn apply<K: Key + Copy + Owned>(
  edit weights: Map<K, F64>,
  edit changes: [F64],
  positions: [Size],
) {
  // A position may be listed again, so its change gives way to -0.0, which alters no weight's bits.
  for position in positions {
    weights.value_at(position) += replace(edit changes[position], -0.0)
  }
}

// Replaces each option's weight with how far its weight + strength * hint is from the favorite's.
// The gap in weight and the gap in hint are each worked out first, or else large hints would round
// the weights away, and large weights the hints.
fn add_hints(edit values: [F64], hints: [Hint], strength: HintStrength) {
  require not values.is_empty() and hints.size == values.size

  var favorite_weight = values[0], favorite_hint = hints[0]
  for at, weight in values {
    if (weight - favorite_weight) + strength * (hints[at] - favorite_hint) > 0.0 {
      favorite_weight = weight
      favorite_hint = hints[at]
    }
  }

  for at, hint in hints {
    values[at] = (values[at] - favorite_weight) + strength * (hint - favorite_hint)
  }
}

// Replaces each weight with its odds, and returns their total. The heaviest gets odds of 1, so that
// nothing overflows and the total is never 0. No hints at all are the same as hints of 0.
fn weights_to_odds(edit values: [F64], hints: [Hint], strength: HintStrength) -> F64 {
  require not values.is_empty(), hints.is_empty() or hints.size == values.size

  if not hints.is_empty() { add_hints(edit values, hints, strength) }
  var heaviest = values[0], total = 0.0
  for weight in values {
    if weight > heaviest { heaviest = weight }
  }

  for edit value in values {
    // The call of `exp` is the slowest part of a search, so it's skipped where it would return 1.
    gap = value - heaviest
    value = if gap == 0.0 { 1.0 } else { gap.exp() }
    total += value
  }

  total
}

// Lays the odds end to end, and returns the index of the one that covers the point.
fn index_at(odds: [F64], point: F64) -> Size {
  require not odds.is_empty()
  claim result < odds.size

  var reached = 0.0
  for index in 0..odds.size - 1 {
    reached += odds[index]
    if point < reached { return index }
  }

  odds.size - 1
}
