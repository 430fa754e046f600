// Why a median is found, and why a fence meets a majority.

part of fencing

// Whether a ruling's fences are around the medians, and its case is the one that the counts call
// for.
spec fn is_due(ruled: Ruling<Fence>, votes: Votes, min_sellers: Int) -> Bool {
  is_disputed = 2 * believed(ruled.first(), votes.levels) < tally(votes.levels, 0, max_level)
  is_median(votes.ordinary, ruled.first().median) and match ruled {
    :undisputed(_) => not is_disputed
    :upheld(_, second) => is_disputed
      and is_median(votes.levels, second.median)
      and not is_backed(second, votes, min_sellers)
    :overruled(_, second) => is_disputed
      and is_median(votes.levels, second.median)
      and is_backed(second, votes, min_sellers)
  }
}

spec fn is_backed(second: Fence, votes: Votes, min_sellers: Int) -> Bool {
  2 * believed(second, votes.levels) > tally(votes.levels, 0, max_level)
    and believed(second, votes.ordinary) >= min_sellers
}

spec fn believed(placed: Fence, levels: [Level]) -> Int {
  tally(levels, placed.inside().low, placed.inside().high)
}

// Any count is also the count up to one of the levels that it takes in.
proof fn tally_ends_at_a_level(levels: [Level], high: Int) {
  decreases max(high + 1, 0)
  claim tally(levels, 0, high) == 0 or any last in levels {
    last <= high and tally(levels, 0, last) == tally(levels, 0, high)
  }

  if high >= 0 { tally_ends_at_a_level(levels, high - 1) }
}

// Two spans can't have more than all of the votes, but for those that they share.
proof fn tallies_overlap(levels: [Level], low: Int, high: Int, from: Int, to: Int) {
  require high < absent, to < absent
  require every level in levels { level <= max_level or level == absent }
  claim tally(levels, low, high) + tally(levels, from, to)
    <= tally(levels, 0, max_level) + tally(levels, max(low, from), min(high, to))
}

proof fn majority_is_believed(votes: Votes, ruled: Ruling<Fence>, low: Int, min_sellers: Int) {
  require 0 <= low <= max_level, is_due(ruled, votes, min_sellers)
  require has_majority_from(votes, low, min_sellers)
  claim has_one_from(votes, low, ruled.standing().inside())

  high = low + agreement

  // The median of all the votes is among the majority, so a second fence takes in all of it, and is
  // never turned down.
  if ruled is :upheld(_, second) {
    if second.median < low { tallies_overlap(votes.levels, low, high, 0, second.median) }
    prove low <= second.median <= high
    prove believed(second, votes.levels) >= tally(votes.levels, low, high)
    prove believed(second, votes.ordinary) >= tally(votes.ordinary, low, high)
  }

  // So the fence that stands believes half of the votes, and has to meet the majority.
  inside = ruled.standing().inside()
  prove 2 * tally(votes.levels, inside.low, inside.high) >= tally(votes.levels, 0, max_level)
  tallies_overlap(votes.levels, low, high, inside.low, inside.high)
}
