// Why a median is found, and why a fence meets a majority.

part of fencing

// Any count is also the count up to one of the levels that it takes in.
proof fn tally_ends_at_a_level(levels: [Level], high: Int) {
  decreases max(high + 1, 0)
  claim tally(levels, 0, high) == 0 or any last in levels {
    last <= high and tally(levels, 0, last) == tally(levels, 0, high)
  }

  if high >= 0 { tally_ends_at_a_level(levels, high - 1) }
}

// Two spans can't have more than all of the votes, but for those that they share.
proof fn tallies_overlap(levels: [Level], low: Int, high: Int, from: Int, to: Int) {
  require high < absent, to < absent
  require every level in levels { level <= max_level or level == absent }
  claim tally(levels, low, high) + tally(levels, from, to)
    <= tally(levels, 0, max_level) + tally(levels, max(low, from), min(high, to))
}

// A fence that believes half of the votes meets a majority. One around the median takes in all of
// it.
proof fn majority_is_believed(votes: Votes, low: Int, min_sellers: Int) {
  require 0 <= low <= max_level

  spec high = low + agreement
  spec judged = tally(votes.levels, 0, max_level)
  spec is_majority = 2 * tally(votes.levels, low, high) > judged
  claim every inside: Span {
    if is_majority
        and inside.high < absent
        and 2 * tally(votes.levels, inside.low, inside.high) >= judged {
      has_one_from(votes, low, inside)
    }
  } by {
    if inside.high < absent {
      tallies_overlap(votes.levels, low, high, inside.low, inside.high)
    }
  }

  claim every median: Level {
    if is_majority and is_median(votes.levels, median) { low <= median <= high }
  }
}
