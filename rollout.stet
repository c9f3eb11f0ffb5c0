// Finds high-scoring move sequences for one-player problems, by nested rollout policy adaptation.
//
// This file has the calls that users make. The search itself is in levels.stet.

pub module

// A release has to prove every index, range and sum in the package.
must only panic explicitly

part levels, learning, starting, specs, proofs/counting, proofs/recording

import ./leaders { Leaders }
import ./playout as playouts
import ./policy { Trail, Weights }
import ./problem as problems

// Your problem: its start, legal moves, keys, final score and any hints. README.md lists them.
pub trait Problem = problems.Problem
pub type Sequence<P: Problem> = playouts.Sequence<P>
pub type Count = policy.Count
pub type Fraction = policy.Fraction
pub type LearningRate = policy.LearningRate
pub type Hint = policy.Hint
pub type HintStrength = policy.HintStrength
pub type ReplayError = problems.ReplayError
pub type ScoreIsNan = playouts.ScoreIsNan

// A whole search makes rounds^levels playouts.
pub data Settings {
  levels: Count = 2,
  rounds: Count = 100,
  leaders: Count = 4,
  // How far each round shifts the weights. Less explores more, and 0 learns nothing.
  learning_rate: LearningRate = 1.0,
  learn_from: LearnFrom = :best,
  // A move's chance is in proportion to e^(weight + hint_strength * hint).
  hint_strength: HintStrength = 1.0,
  // If it's given, a state's options are only this many of its legal moves: those with the highest
  // hints. That can rule out the best sequence.
  shortlist: Count? = none,
}

// Which of a level's leaders its weights are nudged toward. With `all_leaders` each gets an equal
// share of the rate. A round then takes longer, but play doesn't settle on one sequence so soon.
pub type LearnFrom = best | all_leaders

// Such a weight would make the chance of every move beside it NaN.
pub data WeightIsNotFinite {}

WeightIsNotFinite is Shown {
  fn text(self) -> Text { "a starting weight is infinite or isn't a number" }
}

// Why a starting sequence was refused, with its index in the list. If it were kept, the search
// could return moves that don't earn their score.
pub type SequenceError = does_not_replay(Int, ReplayError) | wrong_score(Int)

SequenceError is Shown {
  fn text(self) -> Text {
    match self {
      :does_not_replay(index, why) => "in the starting sequence at index {index}, {why}"
      :wrong_score(index) => "the starting sequence at index {index} doesn't replay to its score"
    }
  }
}

// A search that can be paused between any two playouts. A copy carries on by itself.
pub type Search<P: Problem> {
  problem: P,
  settings: Settings,
  // Those that are under way, from the top down. The top one is always there.
  levels: List<Level<P>>,
  // How many have been made so far.
  pub readonly playouts: Int = 0,
  // What each of them played. Only claims can read this, and it takes no memory.
  played: ProofOnly<List<Sequence<P>>> = proof_only([]),
  // The same for the sequences that it started from.
  given: ProofOnly<List<Sequence<P>>> = proof_only([]),
}
  where not levels.is_empty(),
    // A level is dropped as soon as it ends, apart from the top one.
    levels.size == 1 or every at in 0..levels.size { levels[at].rounds_left > 0 }
  claim every method {
    identical(@settings, old @settings) and identical(@given, old @given)
  }
  claim every pub method {
    if (old self).is_valid() { @is_valid() }
  }

pub fn Search.new(take problem: P, settings: Settings = Settings {}) -> Search<P> {
  claim result.is_valid()
  claim result.settings == settings and result.playouts == 0 and result.weights().is_empty()

  Search { problem, settings, levels: [Level<P>.new(Weights(), settings)] }
}

// Starts from weights that an earlier search learned, or that favor the moves you expect to be
// good.
pub fn Search.from_weights(
  take problem: P,
  take weights: Map<P.Key, F64>,
  settings: Settings = Settings {},
) -> Search<P> fails WeightIsNotFinite {
  claim succeeds == every _, weight in old weights { weight.is_finite() }
  claim if succeeds {
    result.is_valid()
      and result.settings == settings
      and result.playouts == 0
      and identical(result.weights(), old weights)
  }

  Search { problem, settings, levels: [Level<P>.new(starting_weights(weights), settings)] }
}

// Starts with these sequences as the top level's leaders, such as an earlier search's. Each has to
// replay to exactly its score. They aren't playouts, and change no weight until that level ends a
// round.
pub fn Search.from_sequences(
  take problem: P,
  sequences: [Sequence<P>],
  settings: Settings = Settings {},
  take weights: Map<P.Key, F64> = Map(),
) -> Search<P> fails SequenceError | WeightIsNotFinite {
  claim succeeds
    == (all_earn_their_scores(old problem, sequences)
      and every _, weight in old weights { weight.is_finite() })
  claim if succeeds {
    result.is_valid()
      and result.settings == settings
      and result.playouts == 0
      and identical(result.weights(), old weights)
      and identical(result.given, sequences)
  }

  check_sequences(problem, sequences)
  ranked = rank_sequences(problem, sequences, settings)
  top = Level<P>.with_leaders(starting_weights(weights), ranked, settings)
  Search { problem, settings, levels: [top], given: proof_only(sequences) }
}

// Makes all of the remaining playouts, and returns the best sequence.
pub fn Search.run(edit self, random: fn() -> Fraction) -> Sequence<P> fails ScoreIsNan {
  spec was_valid = (old self).is_valid()

  claim identical(@problem, old @problem)
  claim if fails { playouts.can_score_nan(@problem) }
  claim if was_valid and succeeds { @playouts == @settings.total_playouts() }
  claim if was_valid and succeeds {
    every sequence in @played { result.score >= sequence.score }
  }

  claim if was_valid and succeeds {
    every sequence in @given { result.score >= sequence.score }
  }

  claim if was_valid and succeeds { @best() is some(best) and identical(result, best) }
  claim if was_valid and succeeds {
    @is_finished() and problems.earns(@problem, result.moves, result.score)
  }

  claim if was_valid and succeeds {
    @has_nothing_above(result.score) and (old self).has_nothing_above(result.score)
  }

  proof leaders.scores_are_in_order<P>()
  while not @is_finished() {
    // The true limit is rounds^levels, but a user's build can check this one without any claims.
    decreases Int.max_value() - @playouts
    invariant if was_valid { @is_valid() }
    invariant if was_valid {
      every earlier in old @levels {
        any level in @levels { level.leaders.is_no_worse_than(earlier.leaders) }
      }
    }

    @step(random)
  }

  @levels[0].leaders.ranked[0].sequence
}

// Makes one playout and learns from it, unless the search has finished. If it fails, the search is
// left as it was.
pub fn Search.step(edit self, random: fn() -> Fraction) fails ScoreIsNan {
  claim identical(@problem, old @problem)
  claim if fails { playouts.can_score_nan(@problem) }
  claim if fails or (old self).is_finished() { identical(self, old self) }
  claim if succeeds and not (old self).is_finished() { @playouts == old @playouts + 1 }
  claim if (old self).is_valid() { @keeps_the_best_of(old self) }
  claim if succeeds and not (old self).is_finished() { @only_learned_at_the_bottom(old self) }

  if @is_finished() { return }
  weights = @levels[@levels.size - 1].weights
  @record(
    playouts.play_out(@problem, weights, random, @settings.hint_strength, @settings.shortlist)
  )
}

pub fn Search.is_finished(self) -> Bool {
  spec total = @settings.total_playouts()
  claim if @has_counted_playouts() {
    if result { @playouts == total } else { @playouts < total }
  }

  proof if @has_counted_playouts() { only_the_end_has_every_playout(@levels, @settings) }
  @levels[0].rounds_left == 0
}

// Returns the best sequence that was given or has been found so far, if there is one.
pub fn Search.best(self) -> read Sequence<P>? {
  claim if @is_valid() and result is some(best) { problems.earns(@problem, best.moves, best.score) }
  claim if @is_valid() and result is some(best) { @has_nothing_above(best.score) }
  claim if @is_finished() {
    result is some(best) and identical(best, @levels[0].leaders.ranked[0].sequence)
  }

  claim if @is_valid() {
    every sequence in @played { result is some(best) and best.score >= sequence.score }
  }

  claim if @is_valid() {
    every sequence in @given { result is some(best) and best.score >= sequence.score }
  }

  claim (result is none) == @levels.all(level => level.leaders.ranked.is_empty())

  // Without this, the proof takes a long search where scores are lists.
  proof leaders.scores_are_in_order<P>()
  var best: read Sequence<P>? = none
  for at, level in @levels {
    invariant if @is_valid() {
      every above in 0..at {
        every leader in @levels[above].leaders.ranked {
          best is some(found) and leader.sequence.score <= found.score
        }
      }
    }

    leader = level.leaders.ranked.first() else continue
    if best is some(earlier) and earlier.score > leader.sequence.score { continue }
    best = leader.sequence
  }

  best
}

// Returns the best few different sequences that were given or have been found so far, best first.
pub fn Search.leaders(self) -> List<Sequence<P>> {
  claim result.is_empty() == @levels.all(level => level.leaders.ranked.is_empty())
  claim if @is_valid() {
    every leader in result { problems.earns(@problem, leader.moves, leader.score) }
  }

  claim if @is_valid() { result.size <= @settings.leaders }
  claim if @is_valid() { result.is_empty() or @has_nothing_above(result[0].score) }

  // They're the best of all that were played or given.
  claim if @is_valid() { are_the_best_of(result, @played, @settings.leaders) }
  claim if @is_valid() { are_the_best_of(result, @given, @settings.leaders) }
  claim if @is_valid() {
    every j in 0..result.size {
      every i in 0..j {
        result[i].score >= result[j].score and result[i].moves != result[j].moves
      }
    }
  }

  var overall = Leaders<P>.new(@settings.leaders)
  for at, level in @levels {
    invariant overall.ranked.is_empty()
      == every above in 0..at { @levels[above].leaders.ranked.is_empty() }
    invariant if @is_valid() { overall.is_valid() and overall.are_genuine(@problem) }
    invariant if @is_valid() {
      every above in 0..at { overall.is_no_worse_than(@levels[above].leaders) }
    }

    invariant if @is_valid() {
      every above in 0..at {
        every sequence in @played {
          if @levels[above].leaders.accounts_for(sequence) { overall.accounts_for(sequence) }
        }
      }
    }

    invariant if @is_valid() and at > 0 {
      every sequence in @given { overall.accounts_for(sequence) }
    }

    overall.merge(level.leaders)
  }

  overall.ranked.map(leader => leader.sequence)
}

// Returns the weights that the next playout would use, which at the end are the top level's. A key
// that has no entry weighs 0. It's a copy, which takes time in proportion to their number.
pub fn Search.weights(self) -> Map<P.Key, F64> { @levels[@levels.size - 1].weights.to_map() }

// Plays the moves from the start, and returns their score. It fails unless each of them is legal
// and play ends with the last one.
pub fn replay<P: Problem>(problem: P, moves: [P.Move]) -> P.Score fails ReplayError {
  claim succeeds == problems.is_complete(problem, moves)
  claim if succeeds {
    identical(result, problem.score(problems.state_after(problem, moves)))
  }

  problems.replay(problem, moves)
}
