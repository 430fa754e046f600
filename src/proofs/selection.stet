// Which rows a region uses, why they're from different sellers, and how many it keeps.

part of selection

spec fn Selection.price(self, row: Int) -> Amount { @shelf.price(row, @baseline.mine) }

// Whether the baseline's vote for a row is used in the region too.
spec fn Selection.is_kept(self, row: u32) -> Bool {
  row < @shelf.regions.size
    and @shelf.regions[row] != @region
    and @changes.holders.get(@shelf.repeat_sellers[row]) == 0
    and if @shelf.adjusted_level(row, @baseline.mine) returns level { @inside.has(level) }
}

// The rows that it keeps of the baseline's votes before `end`.
spec fn Selection.kept(self, end: Int) -> [u32] {
  require 0 <= end <= @baseline.search.votes.size

  @baseline.search.votes.live_rows(end).filter(row => @is_kept(row))
}

// The rows that it uses: those that it keeps, and its own.
spec fn Selection.used(self) -> [u32] {
  @kept(@baseline.search.votes.size) + @changes.added.live_rows(@changes.added.size)
}

proof fn more_are_kept(selection: Selection, start: Int, end: Int) {
  require 0 <= start <= end <= selection.baseline.search.votes.size
  claim selection.kept(start).size <= selection.kept(end).size

  if start < end { more_are_kept(selection, start, end - 1) }
}

proof fn kept_rows_differ(selection: Selection, end: Int) {
  spec votes = selection.baseline.search.votes

  require 0 <= end <= votes.size, selection.shelf.has_one_vote_each(votes)

  claim selection.shelf.are_different_sellers(selection.kept(end))

  live_rows_differ(selection.shelf, votes, end)
}

// A seller with a kept vote and an added one would have rows in two regions. They'd be a repeat
// seller, who holds the added vote, and so the other wouldn't be kept.
proof fn used_rows_differ(selection: Selection) {
  require selection.baseline.is_of(selection.shelf)
  require selection.changes.are_for(selection.shelf, selection.baseline.mine, selection.region)
  claim selection.shelf.are_different_sellers(selection.used())

  Selection { shelf, baseline, changes, .. } = selection
  kept_rows_differ(selection, baseline.search.votes.size)

  // The region's own votes were contested, as a search's are.
  holders_leave_one_each(shelf, changes.added, changes.holders)
  live_rows_differ(shelf, changes.added, changes.added.size)
}
