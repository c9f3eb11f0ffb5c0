// How weights and hints steer random play, and how the weights learn from it.
//
// An option's chance is in proportion to e^(weight + strength * hint), and a key that has no entry
// weighs 0.

pub type Count = Int where it >= 1

// A random number.
pub type Fraction = F64 where 0.0 <= it < 1.0

// The upper limit is far too small to carry a finite weight over to infinity.
pub type LearningRate = F64 where 0.0 <= it <= 1e100

// With these limits, a strength times the gap between two hints is far from overflowing.
pub type Hint = F64 where -1e100 <= it <= 1e100
pub type HintStrength = F64 where 0.0 <= it <= 1e100

// Divides a rate into equal shares, and returns one of them.
pub fn share_of(rate: LearningRate, shares: Size) -> LearningRate {
  require shares >= 1
  claim identical(result, rate / F64(shares))
  claim if shares == 1 { identical(result, rate) } by { prove identical(rate / 1.0, rate) }

  rate / F64(shares)
}

// Copies share the starting weights, since there may be millions that play never reaches.
pub type Weights<K: Key + Copy + Owned> {
  starting: Frozen<Map<K, F64>>,
  // The keys that a nudge has touched. Their weights take the place of any starting ones.
  learned: Map<K, F64>,
}

pub fn Weights.new(take starting: Map<K, F64> = Map()) -> Weights<K> {
  Weights { starting: Frozen.of(starting), learned: Map() }
}

pub fn Weights.of(self, key: K) -> F64 { @learned.get(key) else @starting.get(key) else 0.0 }

// Returns the starting keys in their order, and then the others.
pub fn Weights.to_map(self) -> Map<K, F64> {
  claim every key: K { identical(result.get(key) else 0.0, @of(key)) }
  claim if @learned.is_empty() { identical(result, @starting.value) }

  if @learned.is_empty() { return @starting.value }
  if @starting.is_empty() { return @learned }
  var all = copy @starting.value
  for key, weight in @learned { all[key] = weight }
  all
}

// The choices that were made in some play, so that learning from it needn't play it again.
pub type Trail<K: Key + Copy + Owned> {
  keys: List<K> = [],
  // One for each key, up to the end of the last choice that had a hint other than 0. So a problem
  // that gives none pays nothing for them.
  hints: List<Hint> = [],
  choices: List<Choice> = [],
} where every at in 0..choices.size { choices[at].to <= keys.size }

// The options were keys[from..to], and keys[chosen] was taken.
type Choice { from: Size, to: Size, chosen: Size } where from <= chosen < to

pub fn Trail.new() -> Trail<K> { Trail {} }

// Adds a choice that was made without a Chooser. Each of its options has a key and a hint.
pub fn Trail.add_choice(edit self, keys: [K], hints: [Hint], chosen: Size) {
  require chosen < keys.size

  from = @keys.size
  @keys.extend(keys)
  if hints.any(hint => hint != 0.0) {
    @hints.grow_to(from, 0.0)
    @hints.extend(hints)
  }

  @choices.push(Choice { from, to: @keys.size, chosen: from + chosen })
}

pub fn Trail.extend(edit self, other: Trail<K>) {
  offset = @keys.size
  @keys.extend(other.keys)
  if not other.hints.is_empty() {
    @hints.grow_to(offset, 0.0)
    @hints.extend(other.hints)
  }

  for Choice { from, to, chosen } in other.choices {
    @choices.push(Choice { from: offset + from, to: offset + to, chosen: offset + chosen })
  }
}

// Makes weighted random choices, and keeps a trail of them.
pub type Chooser<K: Key + Copy + Owned> { trail: Trail<K> = Trail {}, odds: List<F64> = [] }

pub fn Chooser.new() -> Chooser<K> { Chooser {} }

// Returns the index of one of the options. It's inline so that the closures' indexes can be proved.
pub inline fn Chooser.choose<K: Key + Copy + Owned, T>(
  edit self,
  options: [T],
  key_of: fn(T) -> K,
  hint_of: fn(T) -> Hint,
  weights: Weights<K>,
  strength: HintStrength,
  random: fn() -> Fraction,
) -> Size {
  require not options.is_empty()
  claim result < options.size

  // There's nothing to learn from a forced move.
  if options.size == 1 { return 0 }

  from = @trail.keys.size
  @odds.clear()
  for option in options {
    hint = hint_of(option)
    if hint != 0.0 {
      @trail.hints.grow_to(@trail.keys.size, 0.0)
      @trail.hints.push(hint)
    }

    key = key_of(option)
    @odds.push(weights.of(key))
    @trail.keys.push(key)
  }

  to = @trail.keys.size
  if @trail.hints.size > from {
    @trail.hints.grow_to(to, 0.0)
    add_hints(edit @odds, @trail.hints[from..to], strength)
  }

  total = weights_to_odds(edit @odds)
  index = index_at(@odds, random() * total)
  @trail.choices.push(Choice { from, to, chosen: from + index })
  index
}

pub fn Chooser.into_trail(take self) -> Trail<K> { @trail }

// Shifts weight toward the trail's choices. At each one, every other key hands the chosen key a
// share of the rate that's equal to its chance.
//
// The trail may hold the choices of several sequences. If they played a key more than once on
// average, its change is divided by that mean, or else its many gains would overshoot. No weight
// then falls by more than `max_fall`, or else a key that they kept passing over would be lost to
// the search.
pub fn nudge<K: Key + Copy + Owned>(
  edit weights: Weights<K>,
  trail: Trail<K>,
  rate: LearningRate,
  max_fall: LearningRate,
  strength: HintStrength = 1.0,
  sequences: Size = 1,
) {
  require sequences >= 1

  edit learned = weights.learned
  positions = trail.keys.map(key => {
    learned.position(key) else learned.position_or_insert(key, weights.starting.get(key) else 0.0)
  })

  // A key may come up in several choices, so all of the old weights are read before any changes.
  before = positions.map(position => learned.value_at(position))

  // For now the map holds a sum for each key, which saves looking it up in a second one. The first
  // is of its plays. Reading that sets it back to 0, so a key is only listed once.
  for position in positions { learned.value_at(position) = 0.0 }
  for choice in trail.choices { learned.value_at(positions[choice.chosen]) += 1.0 }
  var repeated = List<(Size, F64)>()
  for choice in trail.choices {
    plays = replace(edit learned.value_at(positions[choice.chosen]), 0.0)
    if plays > F64(sequences) { repeated.push((choice.chosen, plays / F64(sequences))) }
  }

  // Its changes are added up from 0, since large ones that cancel out would round its weight away.
  var odds = copy before
  for choice in trail.choices {
    if choice.to <= trail.hints.size {
      add_hints(edit odds[choice.from..choice.to], trail.hints[choice.from..choice.to], strength)
    }

    share_per_odds = rate / weights_to_odds(edit odds[choice.from..choice.to])
    chosen = positions[choice.chosen]
    for at in choice.from..choice.to {
      if positions[at] == chosen { continue }
      share = odds[at] * share_per_odds
      learned.value_at(positions[at]) -= share
      learned.value_at(chosen) += share
    }
  }

  for (at, mean_plays) in repeated { learned.value_at(positions[at]) /= mean_plays }
  if not repeated.is_empty() {
    for position in positions {
      if learned.value_at(position) < -max_fall { learned.value_at(position) = -max_fall }
    }
  }

  after = List.filled_by(positions.size, at => before[at] + learned.value_at(positions[at]))
  for at, position in positions { learned.value_at(position) = after[at] }
}

// Replaces each option's weight with how far its weight + strength * hint is from the favorite's.
// The gap in weight and the gap in hint are each worked out first, or else large hints would round
// the weights away, and large weights the hints.
fn add_hints(edit values: [F64], hints: [Hint], strength: HintStrength) {
  require not values.is_empty() and hints.size == values.size

  var favorite_weight = values[0], favorite_hint = hints[0]
  for at, weight in values {
    if (weight - favorite_weight) + strength * (hints[at] - favorite_hint) > 0.0 {
      favorite_weight = weight
      favorite_hint = hints[at]
    }
  }

  for at, hint in hints {
    values[at] = (values[at] - favorite_weight) + strength * (hint - favorite_hint)
  }
}

// Replaces each weight with its odds, and returns their total. The heaviest gets odds of 1, so that
// nothing overflows and the total is never 0.
fn weights_to_odds(edit values: [F64]) -> F64 {
  require not values.is_empty()

  var heaviest = values[0], total = 0.0
  for weight in values {
    if weight > heaviest { heaviest = weight }
  }

  for edit value in values {
    value = (value - heaviest).exp()
    total += value
  }

  total
}

// Lays the odds end to end, and returns the index of the one that covers the point.
fn index_at(odds: [F64], point: F64) -> Size {
  require not odds.is_empty()
  claim result < odds.size

  var reached = 0.0
  for index in 0..odds.size - 1 {
    reached += odds[index]
    if point < reached { return index }
  }

  odds.size - 1
}
