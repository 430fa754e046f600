// Why the rows that a region uses are from different sellers, and how many it keeps.

part of unlisted

// Whether each region's stretches are its own, in order, and stop by the row `end`.
spec fn are_before(by_region: Map<u32, List<Stretch>>, shelf: Shelf, end: Int) -> Bool {
  every region, stretches in by_region {
    are_on(stretches, shelf, region) and every one in stretches { one.run.end <= end }
  }
}

proof fn more_are_kept(
  changes: Changes,
  shelf: Shelf,
  mine: Variant,
  votes: Votes,
  region: u32,
  inside: Span,
  start: Int,
  end: Int,
) {
  require 0 <= start <= end <= votes.size
  claim changes.kept(shelf, mine, votes, region, inside, start).size
    <= changes.kept(shelf, mine, votes, region, inside, end).size

  if start < end {
    more_are_kept(changes, shelf, mine, votes, region, inside, start, end - 1)
  }
}

proof fn kept_rows_differ(
  changes: Changes,
  shelf: Shelf,
  mine: Variant,
  votes: Votes,
  region: u32,
  inside: Span,
  end: Int,
) {
  require 0 <= end <= votes.size, shelf.has_one_vote_each(votes)
  claim shelf.are_different_sellers(changes.kept(shelf, mine, votes, region, inside, end))

  live_rows_differ(shelf, votes, end)
}

// A seller with a kept vote and an added one would have rows in two regions. They'd be a repeat
// seller, who holds the added vote, and so the other wouldn't be kept.
proof fn used_rows_differ(
  changes: Changes,
  shelf: Shelf,
  baseline: Baseline,
  region: u32,
  inside: Span,
) {
  require baseline.is_of(shelf), changes.are_for(shelf, baseline.mine, region)
  claim shelf.are_different_sellers(changes.used(shelf, baseline, region, inside))

  votes = baseline.search.votes
  kept_rows_differ(changes, shelf, baseline.mine, votes, region, inside, votes.size)

  // The region's own votes were contested, as a search's are.
  holders_leave_one_each(shelf, changes.added, changes.holders)
  live_rows_differ(shelf, changes.added, changes.added.size)
}
