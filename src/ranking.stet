// Finds the strongest of a search's votes, without sorting them all.

import ./shelf { Pick, Shelf }
import ./vectors { each_where }
import ./votes { Votes }

pub spec fn are_among(picks: [Pick], rows: [u32]) -> Bool {
  every one in picks { rows.has(one.row) }
}

// Returns some of the votes, in no order, which include the `limit` strongest.
pub simd fn contenders(shelf: Shelf, votes: Votes, limit: Size) -> List<Pick> {
  claim are_among(result, votes.live_rows(votes.size))

  var picks = List<Pick>()
  if limit == 0 { return picks }

  picks.reserve(few)
  least = votes.weight_to_rank(limit)
  each_where(
    votes.weights,
    0,
    votes.size,
    weight => weight >= least,
    at => {
      shelf.offers.prefetch(votes.rows[at])
      picks.push(Pick { row: votes.rows[at], weight: votes.weights[at] })

      // Any number of votes may tie, and sorting them all would be slow.
      if picks.size >= max(2 * limit, few) { keep_strongest(shelf, edit picks, limit) }
    },
  )

  picks
}

// This many picks can be ranked by comparing each with all of the others at once.
const few = 16

// Leaves up to `limit` of the picks, with the strongest first.
pub simd fn keep_strongest(shelf: Shelf, edit picks: List<Pick>, limit: Size) {
  claim every one in picks { (old picks).has(one) }

  if picks.size > few {
    picks.sort_with((a, b) => shelf.is_stronger(a, b))
  } else {
    var rows = [u32(0); few], weights = [0; few], ids = [0; few], ranks = [0; few]
    for at, pick in picks {
      (rows[at], weights[at], ids[at]) = (pick.row, pick.weight, Int(shelf.offers[pick.row].id))
    }

    // No two items have the same id, so no two get the same rank.
    for at in 0..picks.size {
      for k in 0..few {
        ranks[k] = ranks[k] +% Int(weights[at] +% Int(ids[at] > ids[k]) > weights[k])
      }
    }

    for at in 0..picks.size {
      picks[ranks[at]] = Pick { row: rows[at], weight: i16(weights[at]) }
    }
  }

  picks.truncate(limit)
}
