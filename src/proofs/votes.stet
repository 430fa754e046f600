// Why the vector loops over votes give the plain answers.

part of votes

// The number of bits that are set among a mask's lowest `end`.
spec fn ones_below(mask: u32, end: Int) -> Int {
  require 0 <= end <= lanes

  (u64(mask) & ((u64(1) << end) - 1)).count_ones()
}

proof fn next_one(mask: u32, k: Int) {
  require 0 <= k < lanes
  claim ones_below(mask, k + 1) == ones_below(mask, k) + Int(has_bit32(mask, k))
}

proof fn ones_are_counted(mask: u32, block: [Level], span: Span, end: Int) {
  require 0 <= end <= lanes, block.size == lanes
  require every k in 0..lanes { has_bit32(mask, k) == (span.low <= block[k] <= span.high) }
  claim ones_below(mask, end) == tally(block[..end], span.low, span.high)

  if end > 0 {
    ones_are_counted(mask, block, span, end - 1)
    next_one(mask, end - 1)
  }
}

// Any count is also the count up to one of the levels that it takes in.
proof fn tally_ends_at_a_level(levels: [Level], high: Int) {
  decreases max(high + 1, 0)
  claim tally(levels, 0, high) == 0 or any last in levels {
    last <= high and tally(levels, 0, last) == tally(levels, 0, high)
  }

  if high >= 0 { tally_ends_at_a_level(levels, high - 1) }
}

// Two spans can't have more than all of the votes, but for those that they share.
proof fn tallies_overlap(levels: [Level], low: Int, high: Int, from: Int, to: Int) {
  require high < absent, to < absent
  require every level in levels { level <= max_level or level == absent }
  claim tally(levels, low, high) + tally(levels, from, to)
    <= tally(levels, 0, max_level) + tally(levels, max(low, from), min(high, to))
}

// A fence that believes half of the votes meets a majority. One around the median takes in all of
// it.
proof fn majority_is_believed(votes: Votes, low: Int, min_sellers: Int) {
  require 0 <= low <= max_level

  spec high = low + agreement
  spec judged = tally(votes.levels, 0, max_level)
  spec is_majority = 2 * tally(votes.levels, low, high) > judged
  claim every inside: Span {
    if is_majority
        and inside.high < absent
        and 2 * tally(votes.levels, inside.low, inside.high) >= judged {
      votes.has_one_from(low, inside)
    }
  } by {
    if inside.high < absent {
      tallies_overlap(votes.levels, low, high, inside.low, inside.high)
    }
  }

  claim every median: Level {
    if is_majority and is_median(votes.levels, median) { low <= median <= high }
  }
}

// The sum of the first `end` products.
spec fn dot(a: [i16], b: [i16], end: Int) -> Int {
  require end <= a.size, end <= b.size

  if end <= 0 { 0 } else { dot(a, b, end - 1) + a[end - 1] * b[end - 1] }
}

// Whether each lane is within what it can be after some votes, whose weights were each multiplied
// by at most `factor`.
spec fn fits(sums: [i32], votes: Int, factor: Int) -> Bool {
  every sum in sums {
    -votes * max_weight * factor <= pairs * sum <= votes * max_weight * factor
  }
}

proof fn sums_of_a_vector(
  votes: Votes,
  start: Int,
  center: Level,
  limit: Limit,
  weights: [i16],
  ones: [i16],
  distances: [i16],
  high: [i16],
  low: [i16],
  count: Int,
) {
  require 0 <= start, start + lanes <= votes.levels.size, 0 <= count <= lanes
  require weights.size == lanes,
    ones.size == lanes,
    distances.size == lanes,
    high.size == lanes,
    low.size == lanes
  require every k in 0..lanes {
    weights[k] == votes.weights[start + k]
      and ones[k] == 1
      and 4096 * high[k] + low[k] == distances[k] * distances[k]
      and (weights[k] == 0
        or distances[k] == (Int(votes.levels[start + k]) - center).clamp(-limit, limit))
  }

  spec before = votes.plain_sums(start, center, limit)
  spec after = votes.plain_sums(start + count, center, limit)
  claim after.weight == before.weight + dot(weights, ones, count)
  claim after.distance == before.distance + dot(weights, distances, count)
  claim after.square == before.square + 4096 * dot(weights, high, count) + dot(weights, low, count)

  if count > 0 {
    sums_of_a_vector(votes, start, center, limit, weights, ones, distances, high, low, count - 1)
  }
}

// The lowest and highest levels that aren't absent.
spec fn plain_extent(levels: [Level]) -> Span {
  claim every level in levels { level == absent or result.low <= level <= result.high }
  claim if any level in levels { level != absent } {
    levels.has(result.low) and levels.has(result.high) and result.low <= result.high < absent
  } else {
    result == Span { low: absent, high: 0 }
  }

  last = levels.last() else return Span { low: absent, high: 0 }
  rest = plain_extent(levels[..levels.size - 1])
  if last == absent {
    rest
  } else {
    Span { low: min(rest.low, last), high: max(rest.high, last) }
  }
}

// Pulling a vote toward the center never takes it out of bounds that they're both within.
proof fn sums_lead_within(votes: Votes, end: Int, center: Level, limit: Limit, bounds: Span) {
  require bounds.low <= center <= bounds.high
  require every level in votes.levels { level == absent or bounds.low <= level <= bounds.high }

  spec sums = votes.plain_sums(end, center, limit)
  claim (bounds.low - center) * sums.weight <= sums.distance <= (bounds.high - center) * sums.weight

  if end > 0 { sums_lead_within(votes, end - 1, center, limit, bounds) }
}
