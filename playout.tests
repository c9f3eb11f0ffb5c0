import random
import ./policy { Count, Trail, Weights }
import ./problem { replay }
import ./tests/helpers { Few }
import ./tests/puzzles { Knapsack, Lottery, Menu, picnic }

fn sequence_of<P: Problem>(
  problem: P,
  weights: Weights<P.Key>,
  random: fn() -> Fraction,
) -> Sequence<P> {
  play_out(problem, weights, random, strength: 1.0, shortlist: none).sequence
}

test "a playout replays to its score" (knapsack: Knapsack, seed: u32) {
  var rng = random.new(seed)
  sequence = sequence_of(knapsack, Weights(), () => rng.float())
  expect replay(knapsack, sequence.moves) == sequence.score
}

test "the random numbers decide the moves" {
  expect sequence_of(picnic(), Weights(), () => 0.0).moves == [0, 1, 5]
  expect sequence_of(picnic(), Weights(), () => 0.99).moves == [5, 4, 3]
}

test "a heavy key is played whenever it can be" {
  // Only item 2 has the key 0, and only item 1 has the key 3.
  weights = Weights(Map.of_pairs([(0, 200.0), (3, 100.0)]))
  expect sequence_of(picnic(), weights, () => each(0.01, 0.99)).moves[..2] == [2, 1]
}

test "a score may be infinite, but not NaN" {
  lottery = Lottery { prizes: [-F64.infinity(), 0.0 / 0.0] }
  expect sequence_of(lottery, Weights(), () => 0.0).score == -F64.infinity()
  expect sequence_of(lottery, Weights(), () => 0.5) fails ScoreIsNan {}
}

test "retracing a playout's sequence gives the same playout" (
  knapsack: Knapsack,
  shortlist: Few?,
  seed: u32,
) {
  var rng = random.new(seed)
  played = play_out(knapsack, Weights(), () => rng.float(), 1.0, shortlist)
  retraced = retrace(knapsack, played.sequence, shortlist)
  expect retraced.sequence == played.sequence and retraced.trail == played.trail
}

test "a retraced move leaves no trail if it's forced or off the shortlist" {
  menu = Menu { courses: [[5.0], [2.0, 1.0, 0.0], [3.0, 0.0, 4.0]] }
  sequence = Sequence<Menu> { score: 4, moves: [0, 2, 2] }
  var last_only = Trail<Int>.new()
  _ = last_only.add_choice(2, option => [0, 2][option], option => [3.0, 4.0][option], (_, _) => 1)
  expect retrace(menu, sequence, 2).trail == last_only
  expect retrace(menu, sequence, 1).trail == Trail<Int>.new()
}
