// Why gathering some runs of rows, and contesting their votes, leaves each seller one vote.

part of search

// Whether each run is on the shelf, and comes after the one before.
pub spec fn are_runs_on(shelf: Shelf, runs: [Run]) -> Bool {
  (every run in runs { run.start <= run.end <= shelf.offers.size }) and every j in 0..runs.size {
    every i in 0..j { runs[i].end <= runs[j].start }
  }
}

// The number of rows in the first `count` runs.
pub spec fn votes_before(runs: [Run], count: Int) -> Int {
  require count <= runs.size
  claim result >= 0

  if count <= 0 { return 0 }
  votes_before(runs, count - 1) + max(runs[count - 1].end - runs[count - 1].start, 0)
}

// Whether the votes are for the rows of the first `count` runs, in order.
pub spec fn are_laid_out(votes: Votes, runs: [Run], count: Int) -> Bool {
  require 0 <= count <= runs.size

  votes.size == votes_before(runs, count)
    and are_rising(votes)
    and (every at in 0..votes.size { count > 0 and votes.rows[at] < runs[count - 1].end })
    and every turn in 0..count {
      first = votes_before(runs, turn)
      end = first + runs[turn].end - runs[turn].start
      end <= votes.size
        and every at in first..end { votes.rows[at] == runs[turn].start + at - first }
    }
}

// Whether the votes are in order of row, so that no row has two.
pub spec fn are_rising(votes: Votes) -> Bool {
  every j in 0..votes.size {
    every i in 0..j { votes.rows[i] < votes.rows[j] }
  }
}

// Whether each repeat seller's vote before `end` is withdrawn, or is the one that they hold.
pub spec fn are_held(shelf: Shelf, votes: Votes, holders: [u32], end: Int) -> Bool {
  every at in 0..min(end, votes.size) {
    number = shelf.repeat_sellers.get(votes.rows[at]) else 0
    votes.weights[at] == 0
      or number == 0
      or holders.get(number) is some(holder) and holder == at + 1
  }
}

pub proof fn holders_leave_one_each(shelf: Shelf, votes: Votes, holders: [u32]) {
  require every at in 0..votes.size { votes.weights[at] == 0 or votes.rows[at] < shelf.offers.size }
  require are_rising(votes), are_held(shelf, votes, holders, votes.size)
  claim shelf.has_one_vote_each(votes)
}

// Whether a run is that of a variant with a phone's model and storage size.
spec fn is_run_of_product(shelf: Shelf, run: Run, wanted: Profile) -> Bool {
  any (variant, rows) in shelf.variants {
    rows == run and variant.model == wanted.model and variant.storage_gb == wanted.storage_gb
  }
}

spec fn is_of_product(shelf: Shelf, row: Int, wanted: Profile) -> Bool {
  any (variant, rows) in shelf.variants {
    rows.start <= row < rows.end
      and variant.model == wanted.model
      and variant.storage_gb == wanted.storage_gb
  }
}

// The rows of the votes that still count are from different sellers if those votes are.
pub proof fn live_rows_differ(shelf: Shelf, votes: Votes, end: Int) {
  require 0 <= end <= votes.size, shelf.has_one_vote_each(votes)
  claim shelf.are_different_sellers(votes.live_rows(end))

  if end > 0 { live_rows_differ(shelf, votes, end - 1) }
}
