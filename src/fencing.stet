// Places fences among a search's votes, by vector loops that find their median.

part proofs/fencing

import ./fence { Fence, Rival, Ruling, Span, every_level, max_deviation }
import ./levels { Level, is_median, max_level, tally }
import ./policy { Positive }
import ./vectors { lanes }
import ./votes { Votes, absent }

// Returns the fence that stands, or none if there's no ordinary price.
pub simd fn standing_fence(votes: Votes, min_sellers: Positive) -> Fence? {
  claim (result is none) == (tally(votes.ordinary, 0, max_level) == 0)
  claim if result is some(placed) {
    is_median(votes.ordinary, placed.median) or is_median(votes.levels, placed.median)
  }

  claim if result is some(placed) {
    votes.levels.has(placed.median) and placed.median <= max_level
  }

  // A majority that agrees is never all left out, if enough of its prices are ordinary.
  claim every low in 0..=max_level {
    if has_majority_from(votes, low, min_sellers) {
      result is some(placed) and has_one_from(votes, low, placed.inside())
    }
  }

  ruled = try ruling(votes, min_sellers)
  prove every low in 0..=max_level {
    if has_majority_from(votes, low, min_sellers) {
      has_one_from(votes, low, ruled.standing().inside())
    }
  } by {
    if has_majority_from(votes, low, min_sellers) {
      majority_is_believed(votes, ruled, low, min_sellers)
    }
  }

  ruled.standing()
}

// Like `standing_fence`, but it also gives the fence that lost any dispute.
pub inline fn ruling(votes: Votes, min_sellers: Positive) -> Ruling<Fence>? {
  claim (result is none) == (tally(votes.ordinary, 0, max_level) == 0)
  claim if result is some(ruled) { is_due(ruled, votes, min_sellers) }

  first = try first_fence(votes)
  fence.settle(first, votes.count(first.inside()), votes.count(), min_sellers, () => {
    second = try second_fence(votes)
    inside = second.inside()
    Rival { fence: second, believed: votes.count(inside), ordinary: votes.count_ordinary(inside) }
  })
}

// Two prices that are within a factor of 1.5 are at most this many levels apart.
const agreement = 600

// Whether most of the votes agree, from the level `low` up, and `min_sellers` of those are
// ordinary.
spec fn has_majority_from(votes: Votes, low: Int, min_sellers: Int) -> Bool {
  2 * tally(votes.levels, low, low + agreement) > tally(votes.levels, 0, max_level)
    and tally(votes.ordinary, low, low + agreement) >= min_sellers
}

// Whether one of those votes is inside a span.
spec fn has_one_from(votes: Votes, low: Int, inside: Span) -> Bool {
  tally(votes.levels, max(low, inside.low), min(low + agreement, inside.high)) > 0
}

simd fn first_fence(votes: Votes) -> Fence? {
  claim (result is none) == (tally(votes.ordinary, 0, max_level) == 0)
  claim if result is some(placed) { is_median(votes.ordinary, placed.median) }

  fence_among(votes.ordinary, votes.size, span => votes.count_ordinary(span))
}

simd fn second_fence(votes: Votes) -> Fence? {
  claim (result is none) == (tally(votes.levels, 0, max_level) == 0)
  claim if result is some(placed) { is_median(votes.levels, placed.median) }

  fence_among(votes.levels, votes.size, span => votes.count(span))
}

inline fn fence_among(column: [Level], size: Size, count: fn(Span) -> Int) -> Fence? {
  total = count(every_level)
  if total == 0 { return none }
  if size <= lanes { return small_fence<lanes>(column, size, total) }
  if size <= 2 * lanes { return small_fence<64>(column, size, total) }
  Fence.around(proof_only(column), total, count)
}

// With this few votes, it's quickest to compare each with all of the others at once.
inline fn small_fence<width>(column: [Level], size: Size, total: Size) -> Fence {
  proved require size <= width and every at in size..column.size { column[at] == absent }
  proved require 0 < total == tally(column, 0, max_level)
  claim is_median(column, result.median)

  var levels = [absent; width], distances = [absent; width]
  levels.copy_from(column[..width])
  median = lower_median(levels, size, total)
  for k in 0..width {
    distance = min(max(levels[k], median) - min(levels[k], median), max_deviation)
    distances[k] = if levels[k] == absent { absent } else { distance }
  }

  Fence { median, deviation: lower_median(distances, size, total) }
}

// Of the first `size` values, `total` aren't absent.
inline fn lower_median<width>(values: [u16; width], size: Size, total: Size) -> u16 {
  claim if 0 < total == tally(values[..size], 0, max_level) { is_median(values[..size], result) }

  var at_most = [u16(0); width]
  for done, other in values[..size] {
    invariant every k in 0..width { at_most[k] == tally(values[..done], 0, values[k]) }

    for k in 0..width { at_most[k] = at_most[k] +% u16(other <= values[k]) }
  }

  half = u16(total.ceil_div(2))
  var median = absent
  for k in 0..width {
    invariant median == absent or tally(values[..size], 0, median) >= half
    invariant every j in 0..k { at_most[j] < half or median <= values[j] }

    median = min(median, if at_most[k] >= half { values[k] } else { absent })
  }

  proof { tally_ends_at_a_level(values[..size], max_level) }

  median
}
