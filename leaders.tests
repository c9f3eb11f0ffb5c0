import ./playout { play_out }
import ./policy { Weights }
import ./tests/puzzles { Lottery }

type Ticket = Int where 0 <= it < 8

const lottery = Lottery { prizes: [0.0, 1.0, 2.0, 3.0, 0.0, 1.0, 2.0, 3.0] }

fn leaders_after(capacity: Count, tickets: [Ticket]) -> Leaders<Lottery<F64>> {
  var leaders = Leaders<Lottery<F64>>.new(capacity)
  for ticket in tickets {
    leaders.offer(play_out(lottery, Weights(), () => F64(ticket) / 8.0, 1.0, none))
  }

  leaders
}

fn tickets_of(leaders: Leaders<Lottery<F64>>) -> List<Int> {
  leaders.ranked.map(leader => leader.sequence.moves[0])
}

test "the best few are kept, best first" {
  expect tickets_of(leaders_after(3, [1, 3, 0, 2])) == [3, 2, 1]
  expect tickets_of(leaders_after(3, [1, 3, 2, 0])) == [3, 2, 1]
}

test "a tie replaces the leader, and a lower score doesn't" {
  expect tickets_of(leaders_after(1, [2, 6])) == [6]
  expect tickets_of(leaders_after(1, [2, 5])) == [2]
}

test "a sequence that's found again is kept once, and wins its ties" {
  expect tickets_of(leaders_after(3, [3, 3, 3])) == [3]
  expect tickets_of(leaders_after(3, [1, 3, 7, 3])) == [3, 7, 1]
}

test "merging is the same as offering everything to one set of leaders" (
  capacity: Count,
  earlier: List<Ticket>,
  later: List<Ticket>,
) {
  var leaders = leaders_after(capacity, earlier)
  leaders.merge(leaders_after(capacity, later))
  expect tickets_of(leaders) == tickets_of(leaders_after(capacity, earlier + later))
}
