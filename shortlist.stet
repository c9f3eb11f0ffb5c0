// Picks the moves that have the highest hints.

part proofs/ranking

import ./policy { Count, Hint }

// Returns the indexes of the highest hints, in rising order. Of two that tie, the earlier one gets
// the place.
pub fn shortlisted(hints: [Hint], places: Count) -> List<Int> {
  claim result.size == min(places, hints.size)
  claim every index in result { 0 <= index < hints.size }
  claim every index in result { count_ahead(hints, index) < places }
  claim every at in 1..result.size { result[at - 1] < result[at] }

  ranked = hints.sorted_indexes((a, b) => a > b)
  prove every rank in 0..ranked.size { count_ahead(hints, ranked[rank]) <= rank } by {
    only_earlier_ranks_are_ahead(hints, ranked, rank)
  }

  // A plain `sort` would do, but a user's build would then lose track of the indexes' range.
  best = ranked.first_items(places)
  best.sorted_indexes((a, b) => a < b).map(rank => best[rank])
}

pub spec fn count_ahead(hints: [Hint], index: Int) -> Int {
  range_list(0, hints.size).count(other => is_ahead(hints, other, index))
}

// One move is ahead of another by a higher hint, or by an equal one that's listed earlier.
spec fn is_ahead(hints: [Hint], one: Int, other: Int) -> Bool {
  0 <= one < hints.size
    and 0 <= other < hints.size
    and (hints[one] > hints[other] or (hints[one] == hints[other] and one < other))
}
