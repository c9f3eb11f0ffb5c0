import rollout { replay }
import ./puzzles { Knapsack, picnic }

test "a whole, legal sequence replays to its score" {
  expect replay(picnic(), [0, 2]) == 46
  expect replay(picnic(), [1, 3, 4]) == 43
}

test "the first illegal move is named" {
  expect replay(picnic(), [9]) fails :illegal_move(0)
  expect replay(picnic(), [1, 1, 9]) fails :illegal_move(1)
  expect replay(picnic(), [0, 2, 5]) fails :illegal_move(2)
}

test "a sequence that stops early has no score" {
  expect replay(picnic(), []) fails :unfinished
  expect replay(picnic(), [0, 1]) fails :unfinished
}

test "a problem may be over before its first move" {
  expect replay(Knapsack { capacity: 1, items: [] }, []) == 0
}
