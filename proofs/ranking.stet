// Why a move's rank in the sorted order limits how many are ahead of it.
part of shortlist

// Each move that's ahead of this one has its own rank, which is an earlier one.
proof fn only_earlier_ranks_are_ahead(hints: [Hint], ranked: [Int], rank: Int) {
  require 0 <= rank < ranked.size, every index in 0..hints.size { ranked.has(index) }
  require every later in rank..ranked.size { not is_ahead(hints, ranked[later], ranked[rank]) }
  claim count_ahead(hints, ranked[rank]) <= rank

  ahead = range_list(0, hints.size).filter(other => is_ahead(hints, other, ranked[rank]))
  pigeonhole_in_range(ahead, other => ranked.find(other) else -1, 0, rank)
}
