// Keeps the best few different playouts.

import ./playout { Playout }
import ./problem { Problem }

pub type Count = Int where it >= 1

// They're ranked best first. Of two that tie, the one that was offered later comes first, which
// lets a search drift among sequences that score the same.
pub type Leaders<P: Problem> { capacity: Count, pub readonly ranked: List<Playout<P>> }

pub fn Leaders.new(capacity: Count) -> Leaders<P> { Leaders { capacity, ranked: [] } }

pub fn Leaders.offer(edit self, take playout: Playout<P>) {
  if @ranked.find_where(leader => leader.sequence == playout.sequence) is some(rank) {
    _ = @ranked.remove(rank)
  }

  score = playout.sequence.score
  rank = @ranked.find_where(leader => leader.sequence.score <= score) else @ranked.size
  @ranked.insert(rank, playout)
  @ranked.truncate(@capacity)
}

// Takes in leaders that were found later than these.
pub fn Leaders.merge(edit self, take later: Leaders<P>) {
  // The worst goes first, so that those which tie keep their order.
  var waiting = take later.ranked
  while waiting.pop() is some(playout) { @offer(playout) }
}
