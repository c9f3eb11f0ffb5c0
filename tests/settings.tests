// The defaults, limits and messages that README.md and NOTES.md promise.
import random
import rollout {
  Count, Fraction, Hint, HintStrength, LearningRate, ReplayError, ScoreIsNan, Search, SequenceError,
  Settings, WeightIsNotFinite,
}
import sim
import tasks
import ./helpers { largest_fraction }
import ./puzzles { picnic }

const documented = Settings {
  levels: 2,
  rounds: 100,
  leaders: 4,
  learning_rate: 1.0,
  learn_from: :best,
  hint_strength: 1.0,
  shortlist: none,
}

test "the default settings are the documented ones" { expect Settings {} == documented }

test "a search that's given no settings has the documented ones" {
  var told = Search(picnic(), documented), told_rng = random.new(1)
  _ = told.run(() => told_rng.float())

  var search = if each(true, false) {
    Search(picnic())
  } else {
    Search.from_weights(picnic(), Map())
  }

  var rng = random.new(1)
  _ = search.run(() => rng.float())
  expect search.playouts == 10_000
  expect search.leaders() == told.leaders() and search.weights() == told.weights()
}

// The next float up from one that isn't negative.
fn just_above(number: F64) -> F64 { F64.from_bits(number.bits() + 1) }

test "a random number is at least 0 and less than 1" {
  expect just_above(largest_fraction) == 1.0
  expect Fraction.of(each(0.0, largest_fraction)) is not none
  expect Fraction.of(each(-just_above(0.0), 1.0, F64.infinity(), 0.0 / 0.0)) is none
}

fn step_alone(number: F64) {
  tasks.isolated(() => {
    var search = Search(picnic())
    search.step(() => number)
  })
}

test "a search panics if it's given any other random number" {
  sim.allow_panics(1)
  expect step_alone(0.5) succeeds
  expect step_alone(each(-0.5, 1.0, 0.0 / 0.0)) fails tasks.StopReport { .. }
}

test "a learning rate is from 0 to 1e100" {
  expect LearningRate.of(each(0.0, 1e100)) is not none
  expect LearningRate.of(each(-just_above(0.0), just_above(1e100), 0.0 / 0.0)) is none
}

test "a hint is from -1e100 to 1e100" {
  expect Hint.of(each(-1e100, 0.0, 1e100)) is not none
  expect Hint.of(each(-just_above(1e100), just_above(1e100), 0.0 / 0.0)) is none
}

test "a hint strength is from 0 to 1e100" {
  expect HintStrength.of(each(0.0, 1e100)) is not none
  expect HintStrength.of(each(-just_above(0.0), just_above(1e100), 0.0 / 0.0)) is none
}

test "there's at least one level, one round, one leader and one place on a shortlist" {
  expect Count.of(each(1, Int.max_value())) is not none
  expect Count.of(each(0, -1)) is none
}

test "each failure says what went wrong" {
  expect "{ReplayError.illegal_move(2)}" == "the move at index 2 isn't legal"
  expect "{ReplayError.unfinished}" == "there are still legal moves after the last one"
  expect "{ScoreIsNan {}}" == "a sequence's score isn't a number"
  expect "{WeightIsNotFinite {}}" == "a starting weight is infinite or isn't a number"
  expect "{SequenceError.does_not_replay(1, :illegal_move(2))}"
    == "in the starting sequence at index 1, the move at index 2 isn't legal"
  expect "{SequenceError.wrong_score(3)}"
    == "the starting sequence at index 3 doesn't replay to its score"
}
