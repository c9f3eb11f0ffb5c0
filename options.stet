// Which moves play picks among in one state: all the legal ones, or those on the shortlist.
//
// Options are numbered from 0, in the order of the legal moves. The methods are inline because
// a playout calls them for every option.

import ./policy { Count, Hint }
import ./problem { Problem }
import ./shortlist { shortlisted }

pub type Options<P: Problem> {
  problem: read P,
  state: read P.State,
  legal: [P.Move],
  // The options' indexes among the legal moves, and every legal move's hint. Both are empty unless
  // a shortlist leaves some move out, so a search without one builds no lists.
  kept: List<Int> = [],
  hints: List<Hint> = [],
} where kept.is_empty() or hints.size == legal.size, every index in kept { 0 <= index < legal.size }

pub inline fn Options.new(
  problem: P,
  state: P.State,
  legal: [P.Move],
  shortlist: Count?,
) -> Options<P> {
  if shortlist is some(places) and places < legal.size {
    hints = hints_of(problem, state, legal)
    return Options { problem, state, legal, kept: shortlisted(hints, places), hints }
  }

  Options { problem, state, legal }
}

pub inline fn Options.count(self) -> Size {
  if @kept.is_empty() { @legal.size } else { @kept.size }
}

// Returns an option's index among the legal moves.
pub inline fn Options.index(self, option: Size) -> Size {
  require option < @count()

  if @kept.is_empty() { option } else { @kept[option] }
}

pub inline fn Options.key(self, option: Size) -> P.Key {
  require option < @count()

  @problem.key(@state, @legal[@index(option)])
}

pub inline fn Options.hint(self, option: Size) -> Hint {
  require option < @count()

  if @kept.is_empty() { @problem.move_hint(@state, @legal[option]) } else { @hints[@kept[option]] }
}

// Returns the first option that equals this move, and that `is_wanted` accepts.
pub inline fn Options.find(self, move: P.Move, is_wanted: fn(Size) -> Bool) -> Size? {
  for option in 0..@count() {
    if @legal[@index(option)] == move and is_wanted(option) { return option }
  }

  none
}

// The claims call this too. They can't have a closure that may panic, as a user's hint may, and the
// prover doesn't always see that two lists of hints agree.
pub fn hints_of<P: Problem>(problem: P, state: P.State, legal: [P.Move]) -> List<Hint> {
  claim result.size == legal.size

  legal.map(move => problem.move_hint(state, move))
}
