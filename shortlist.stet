// Picks the moves that have the highest hints.

import ./policy { Count, Hint }

// Returns the indexes of the highest hints, in rising order. Of two that tie, the earlier one gets
// the place.
pub fn shortlisted(hints: [Hint], places: Count) -> List<Int> {
  claim result.size == min(places, hints.size)
  claim every index in result { 0 <= index < hints.size }

  var indexes = hints.sorted_indexes((a, b) => a > b)
  indexes.truncate(places)
  indexes.sort()
  indexes
}
