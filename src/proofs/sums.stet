// Why the vector sums are the plain ones, and never lead outside the prices.

part of sums

// The sum of the first `end` products.
spec fn dot(a: [i16], b: [i16], end: Int) -> Int {
  require end <= a.size, end <= b.size

  if end <= 0 { 0 } else { dot(a, b, end - 1) + a[end - 1] * b[end - 1] }
}

// Whether each lane is within what it can be after some votes, whose weights were each multiplied
// by at most `factor`.
spec fn fits(sums: [i32], votes: Int, factor: Int) -> Bool {
  every sum in sums {
    -votes * max_weight * factor <= pairs * sum <= votes * max_weight * factor
  }
}

proof fn sums_of_a_vector(
  votes: Votes,
  start: Int,
  center: Level,
  limit: Limit,
  weights: [i16],
  ones: [i16],
  distances: [i16],
  high: [i16],
  low: [i16],
  count: Int,
) {
  require 0 <= start, start + lanes <= votes.levels.size, 0 <= count <= lanes
  require weights.size == lanes,
    ones.size == lanes,
    distances.size == lanes,
    high.size == lanes,
    low.size == lanes
  require every k in 0..lanes {
    weights[k] == votes.weights[start + k]
      and ones[k] == 1
      and 4096 * high[k] + low[k] == distances[k] * distances[k]
      and (weights[k] == 0
        or distances[k] == (Int(votes.levels[start + k]) - center).clamp(-limit, limit))
  }

  spec before = plain_sums(votes, start, center, limit)
  spec after = plain_sums(votes, start + count, center, limit)
  claim after.weight == before.weight + dot(weights, ones, count)
  claim after.distance == before.distance + dot(weights, distances, count)
  claim after.square == before.square + 4096 * dot(weights, high, count) + dot(weights, low, count)

  if count > 0 {
    sums_of_a_vector(votes, start, center, limit, weights, ones, distances, high, low, count - 1)
  }
}

// The lowest and highest levels that aren't absent.
spec fn plain_extent(levels: [Level]) -> Span {
  claim every level in levels { level == absent or result.low <= level <= result.high }
  claim if any level in levels { level != absent } {
    levels.has(result.low) and levels.has(result.high) and result.low <= result.high < absent
  } else {
    result == Span { low: absent, high: 0 }
  }

  last = levels.last() else return Span { low: absent, high: 0 }
  rest = plain_extent(levels[..levels.size - 1])
  if last == absent {
    rest
  } else {
    Span { low: min(rest.low, last), high: max(rest.high, last) }
  }
}

// Pulling a vote toward the center never takes it out of bounds that they're both within.
proof fn sums_lead_within(votes: Votes, end: Int, center: Level, limit: Limit, bounds: Span) {
  require bounds.low <= center <= bounds.high
  require every level in votes.levels { level == absent or bounds.low <= level <= bounds.high }

  spec sums = plain_sums(votes, end, center, limit)
  claim (bounds.low - center) * sums.weight <= sums.distance <= (bounds.high - center) * sums.weight

  if end > 0 { sums_lead_within(votes, end - 1, center, limit, bounds) }
}
