// How weights and hints steer random play, and how the weights learn from it.
//
// An option's chance is in proportion to e^(weight + strength * hint), and a key that has no entry
// weighs 0.

pub type Count = Int where it >= 1

// A random number.
pub type Fraction = F64 where 0.0 <= it < 1.0

// The upper limit is far too small to carry a finite weight over to infinity.
pub type LearningRate = F64 where 0.0 <= it <= 1e100

// With these limits, a strength times the gap between two hints is far from overflowing.
pub type Hint = F64 where -1e100 <= it <= 1e100
pub type HintStrength = F64 where 0.0 <= it <= 1e100

// Divides a rate into equal shares, and returns one of them.
pub fn share_of(rate: LearningRate, shares: Size) -> LearningRate {
  require shares >= 1
  claim identical(result, rate / F64(shares))
  claim if shares == 1 { identical(result, rate) } by { prove identical(rate / 1.0, rate) }

  rate / F64(shares)
}

// Copies share the starting weights, since there may be millions that play never reaches.
pub type Weights<K: Key + Copy + Owned> {
  starting: Frozen<Map<K, F64>>,
  // The keys that a nudge has touched. Their weights take the place of any starting ones.
  learned: Map<K, F64>,
  // Room for a nudge to add up a number for each learned key. It means nothing between nudges. It's
  // kept because a nudge touches few of the keys, and a Map of just those is much slower.
  scratch: List<F64> = [],
}

pub fn Weights.new(take starting: Map<K, F64> = Map()) -> Weights<K> {
  Weights { starting: Frozen.of(starting), learned: Map() }
}

pub fn Weights.of(self, key: K) -> F64 { @learned.get(key) else @starting.get(key) else 0.0 }

// Returns the starting keys in their order, and then the others.
pub fn Weights.to_map(self) -> Map<K, F64> {
  claim every key: K { identical(result.get(key) else 0.0, @of(key)) }
  claim if @learned.is_empty() { identical(result, @starting.value) }

  if @learned.is_empty() { return @starting.value }
  if @starting.is_empty() { return @learned }
  var all = copy @starting.value
  for key, weight in @learned { all[key] = weight }
  all
}

// Returns the key's position in `learned`. If it's new there, it's added at the weight that it has.
inline fn Weights.position_of(edit self, key: K) -> Size {
  @learned.position(key) else @learned.position_or_insert(key, @starting.get(key) else 0.0)
}

// The choices that were made in some play, so that learning from it needn't play it again.
pub type Trail<K: Key + Copy + Owned> {
  keys: List<K> = [],
  // One for each key, up to the end of the last choice that had a hint other than 0. So a problem
  // that gives none pays nothing for them.
  hints: List<Hint> = [],
  choices: List<Choice> = [],
} where every at in 0..choices.size { choices[at].to <= keys.size }

// The options were keys[from..to], and keys[chosen] was taken.
type Choice { from: Size, to: Size, chosen: Size } where from <= chosen < to

pub fn Trail.new() -> Trail<K> { Trail {} }

// Adds a choice that was made without a Chooser. Each of its options has a key and a hint.
pub fn Trail.add_choice(edit self, keys: [K], hints: [Hint], chosen: Size) {
  require chosen < keys.size

  from = @keys.size
  @keys.extend(keys)
  if hints.any(hint => hint != 0.0) {
    @hints.grow_to(from, 0.0)
    @hints.extend(hints)
  }

  @choices.push(Choice { from, to: @keys.size, chosen: from + chosen })
}

pub fn Trail.extend(edit self, other: Trail<K>) {
  offset = @keys.size
  @keys.extend(other.keys)
  if not other.hints.is_empty() {
    @hints.grow_to(offset, 0.0)
    @hints.extend(other.hints)
  }

  for Choice { from, to, chosen } in other.choices {
    @choices.push(Choice { from: offset + from, to: offset + to, chosen: offset + chosen })
  }
}

// Makes weighted random choices, and keeps a trail of them.
pub type Chooser<K: Key + Copy + Owned> { trail: Trail<K> = Trail {}, odds: List<F64> = [] }

pub fn Chooser.new() -> Chooser<K> { Chooser {} }

// Returns the index of one of the options. It's inline so that the closures' indexes can be proved.
pub inline fn Chooser.choose<K: Key + Copy + Owned, T>(
  edit self,
  options: [T],
  key_of: fn(T) -> K,
  hint_of: fn(T) -> Hint,
  weights: Weights<K>,
  strength: HintStrength,
  random: fn() -> Fraction,
) -> Size {
  require not options.is_empty()
  claim result < options.size

  // There's nothing to learn from a forced move.
  if options.size == 1 { return 0 }

  from = @trail.keys.size
  @odds.clear()
  for option in options {
    hint = hint_of(option)
    if hint != 0.0 {
      @trail.hints.grow_to(@trail.keys.size, 0.0)
      @trail.hints.push(hint)
    }

    key = key_of(option)
    @odds.push(weights.of(key))
    @trail.keys.push(key)
  }

  to = @trail.keys.size
  if @trail.hints.size > from {
    @trail.hints.grow_to(to, 0.0)
    add_hints(edit @odds, @trail.hints[from..to], strength)
  }

  total = weights_to_odds(edit @odds)
  index = index_at(@odds, random() * total)
  @trail.choices.push(Choice { from, to, chosen: from + index })
  index
}

pub fn Chooser.into_trail(take self) -> Trail<K> { @trail }

// Shifts weight toward the choices in a trail, which holds those of this many sequences. Each
// sequence gets an equal share of the rate.
pub fn nudge<K: Key + Copy + Owned>(
  edit weights: Weights<K>,
  trail: Trail<K>,
  sequences: Size,
  rate: LearningRate,
  strength: HintStrength,
) {
  require sequences >= 1

  // From here on, each key in the trail is known by its position in the weights.
  positions = trail.keys.map(key => weights.position_of(key))
  weights.scratch.grow_to(weights.learned.size, 0.0)
  repeats = find_repeats(edit weights.scratch, trail, positions, sequences)

  edit changes = weights.scratch
  share = share_of(rate, sequences)
  add_up_changes(edit changes, weights.learned, trail, positions, share, strength)
  if not repeats.is_empty() { damp(edit changes, positions, repeats, rate) }
  apply(edit weights.learned, edit changes, positions)
}

// A key that the sequences played more than once on average. It's the trail's key at this index.
type Repeat { at: Size, mean_plays: F64 }

inline fn find_repeats<K: Key + Copy + Owned>(
  edit plays: [F64],
  trail: Trail<K>,
  positions: [Size],
  sequences: Size,
) -> List<Repeat> {
  for choice in trail.choices { plays[positions[choice.chosen]] = 0.0 }
  for choice in trail.choices { plays[positions[choice.chosen]] += 1.0 }
  var repeats = List<Repeat>()
  for choice in trail.choices {
    // A count is cleared as it's read, so that its key is only listed once.
    count = replace(edit plays[positions[choice.chosen]], 0.0)
    if count > F64(sequences) {
      repeats.push(Repeat { at: choice.chosen, mean_plays: count / F64(sequences) })
    }
  }

  repeats
}

// At each choice, every other key hands the chosen one `share` times its chance. Changes are added
// up apart from the weights, since large ones that cancel out would round a weight away.
internal inline fn add_up_changes<K: Key + Copy + Owned>(
  edit changes: [F64],
  weights: Map<K, F64>,
  trail: Trail<K>,
  positions: [Size],
  share: LearningRate,
  strength: HintStrength,
) {
  require positions.size == trail.keys.size
  require every position in positions { position < min(changes.size, weights.size) }

  for position in positions { changes[position] = 0.0 }
  var odds = positions.map(position => weights.value_at(position))
  for choice in trail.choices {
    if choice.to <= trail.hints.size {
      add_hints(edit odds[choice.from..choice.to], trail.hints[choice.from..choice.to], strength)
    }

    share_per_odds = share / weights_to_odds(edit odds[choice.from..choice.to])
    chosen = positions[choice.chosen]
    var chosen_change = changes[chosen]
    for at in choice.from..choice.to {
      if positions[at] == chosen { continue }
      handed = odds[at] * share_per_odds
      changes[positions[at]] -= handed
      chosen_change += handed
    }

    changes[chosen] = chosen_change
  }
}

// A repeated key's many gains would overshoot, so its change is divided by its plays. And a key
// that was passed over each time would be lost to the search, so none falls by more than the rate.
inline fn damp(edit changes: [F64], positions: [Size], repeats: [Repeat], rate: LearningRate) {
  for repeat in repeats { changes[positions[repeat.at]] /= repeat.mean_plays }
  for position in positions {
    if changes[position] < -rate { changes[position] = -rate }
  }
}

inline fn apply<K: Key + Copy + Owned>(
  edit weights: Map<K, F64>,
  edit changes: [F64],
  positions: [Size],
) {
  // A position may be listed again, so its change gives way to -0.0, which alters no weight's bits.
  for position in positions {
    weights.value_at(position) += replace(edit changes[position], -0.0)
  }
}

// Replaces each option's weight with how far its weight + strength * hint is from the favorite's.
// The gap in weight and the gap in hint are each worked out first, or else large hints would round
// the weights away, and large weights the hints.
fn add_hints(edit values: [F64], hints: [Hint], strength: HintStrength) {
  require not values.is_empty() and hints.size == values.size

  var favorite_weight = values[0], favorite_hint = hints[0]
  for at, weight in values {
    if (weight - favorite_weight) + strength * (hints[at] - favorite_hint) > 0.0 {
      favorite_weight = weight
      favorite_hint = hints[at]
    }
  }

  for at, hint in hints {
    values[at] = (values[at] - favorite_weight) + strength * (hint - favorite_hint)
  }
}

// Replaces each weight with its odds, and returns their total. The heaviest gets odds of 1, so that
// nothing overflows and the total is never 0.
fn weights_to_odds(edit values: [F64]) -> F64 {
  require not values.is_empty()

  var heaviest = values[0], total = 0.0
  for weight in values {
    if weight > heaviest { heaviest = weight }
  }

  for edit value in values {
    // The call of `exp` is the slowest part of a search, so it's skipped where it would return 1.
    gap = value - heaviest
    value = if gap == 0.0 { 1.0 } else { gap.exp() }
    total += value
  }

  total
}

// Lays the odds end to end, and returns the index of the one that covers the point.
fn index_at(odds: [F64], point: F64) -> Size {
  require not odds.is_empty()
  claim result < odds.size

  var reached = 0.0
  for index in 0..odds.size - 1 {
    reached += odds[index]
    if point < reached { return index }
  }

  odds.size - 1
}
