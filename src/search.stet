// Gathers the items in a scope, and gives each seller one vote, so that nobody can flood the
// result.

import ./names { Profile }
import ./scope { Scope, bound }
import ./shelf { Pick, Shelf }
import ./votes { Votes, each_where }

// `holders` has an entry for each of a shelf's repeat sellers. After a scope in which a seller can
// have several items, that's one more than the position of their vote, or 0 if they have none.
pub type Search { pub votes: Votes, pub readonly holders: List<u32> }

pub fn Search.new() -> Search { Search { votes: Votes.new(), holders: [] } }

// Replaces the votes with those of a scope, and returns its number of items. It may instead return
// none, if there are fewer than `needed`.
pub simd fn Search.gather(
  edit self,
  shelf: Shelf,
  wanted: Profile,
  reach: Scope,
  needed: Int,
) -> Size? {
  variants = if reach is :related_models {
    shelf.variants[..]
  } else {
    shelf.variants_of(wanted.model)
  }

  limit = bound(reach)

  if reach is :exact | :older {
    (_, run) = try variants.first_where(((variant, _)) => variant.differences(wanted) == 0)
    local = shelf.in_region(run, wanted.region)
    if local.size() < needed { return none }
    @votes.reset(local.size())
    shelf.gather(edit @votes, local, 0, wanted.region, fresh_only: reach is :exact)
    return @votes.count()
  }

  items = variants.sum(((variant, run)) => if variant.differences(wanted) < limit {
    run.size()
  } else {
    0
  })

  if items < needed { return none }
  @votes.reset(items)
  for (variant, run) in variants {
    differences = variant.differences(wanted)
    if differences < limit { shelf.gather(edit @votes, run, differences, wanted.region) }
  }

  // In a narrower scope, a seller's second item would have been a repost.
  if reach is :near_storage | :related_models {
    @holders = List.filled(shelf.repeat_seller_count + 1, 0)
    var first_vote = 0
    for (variant, run) in variants {
      if variant.differences(wanted) >= limit { continue }
      each_where(
        shelf.repeat_sellers,
        run.start,
        run.end,
        seller => seller != 0,
        row => {
          contest(
            shelf,
            edit @votes,
            edit @holders[shelf.repeat_sellers[row]],
            first_vote + row - run.start,
          )
        },
      )

      first_vote += run.size()
    }
  }

  items
}

// Withdraws the weaker of a seller's vote so far and their vote at `at`.
pub inline fn contest(shelf: Shelf, edit votes: Votes, edit holder: u32, at: Int) {
  if holder == 0 {
    holder = u32(at + 1)
    return
  }

  held = Int(holder) - 1
  wins = shelf.is_stronger(pick(votes, at), pick(votes, held))
  votes.withdraw(if wins { held } else { at })
  holder = u32((if wins { at } else { held }) + 1)
}

pub inline fn pick(votes: Votes, at: Int) -> Pick {
  Pick { row: votes.rows[at], weight: votes.weights[at] }
}
