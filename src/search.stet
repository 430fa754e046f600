// Gathers the items in a scope, and gives each seller one vote, so that nobody can flood the
// result.

import ./names { Profile }
import ./scope { Differences, Scope, bound }
import ./shelf { Pick, Run, Shelf, Variant }
import ./votes { Votes }

// `holders` has an entry for each of a shelf's repeat sellers. After a scope in which a seller can
// have several items, that's one more than the position of their vote, or 0 if they have none.
pub type Search { pub votes: Votes, pub readonly holders: List<u32> }

pub fn Search.new() -> Search { Search { votes: Votes.new(), holders: [] } }

// The rows that a search for a phone starts from. `variants` are those of its model, `variant` has
// the rows of its own, and `local` those that are also from its region.
pub data Neighbors { variants: [(Variant, Run)], variant: Run, local: Run }

pub spec fn Neighbors.are_on(self, shelf: Shelf) -> Bool {
  shelf.has_variants(@variants)
    and shelf.is_in_one_variant(@variant)
    and shelf.is_in_one_variant(@local)
}

pub inline fn Neighbors.of(shelf: Shelf, wanted: Profile) -> Neighbors {
  claim result.are_on(shelf)

  variants = shelf.variants_of(wanted.model)
  variant = variants.first_where(
    ((one, _)) => (one.storage_gb == wanted.storage_gb) & (one.grade == wanted.grade)
  )?.1 else Run { start: 0, end: 0 }
  shelf.prefetch(variant)
  Neighbors { variants, variant, local: shelf.in_region(variant, wanted.region) }
}

// Replaces the votes with those of a scope, and returns its number of items. It may instead return
// none, if there are fewer than `needed`.
pub inline fn Search.gather(
  edit self,
  shelf: Shelf,
  wanted: Profile,
  near: Neighbors,
  reach: Scope,
  needed: Int,
) -> Size? {
  proved require near.are_on(shelf)
  claim if result is not none { shelf.has_cast(@votes) }

  match reach {
    :exact | :older | :other_regions => {
      run = if reach is :other_regions { near.variant } else { near.local }
      if run.size() < needed { none } else { @gather_run(shelf, run, wanted.region, reach) }
    }
    :near_condition | :near_storage => @gather_variants(shelf, near.variants, wanted, reach, needed)
    :related_models => @gather_variants(shelf, shelf.variants, wanted, reach, needed)
  }
}

simd fn Search.gather_run(edit self, shelf: Shelf, run: Run, region: u32, reach: Scope) -> Size {
  proved require shelf.is_in_one_variant(run)
  claim shelf.has_cast(@votes)

  @votes.reset(run.size())
  shelf.gather(edit @votes, run, 0, region, fresh_only: reach is :exact)
  @votes.count()
}

pub simd fn Search.gather_variants(
  edit self,
  shelf: Shelf,
  variants: [(Variant, Run)],
  wanted: Profile,
  reach: Scope,
  needed: Int,
) -> Size? {
  proved require shelf.has_variants(variants)
  claim if result is not none { shelf.has_cast(@votes) }

  var runs = List.filled(variants.size, (Run { start: 0, end: 0 }, Differences(0)))
  var run_count = 0
  for (variant, run) in variants {
    invariant every (one, _) in runs { one.start <= one.end <= shelf.offers.size }

    differences = variant.differences(wanted)
    runs[run_count] = (run, differences)
    run_count += Int(differences < bound(reach))
  }

  runs.truncate(run_count)
  items = runs.sum(((run, _)) => run.size())
  if items < needed { return none }
  for (run, _) in runs.first_items(64) { shelf.prefetch(run, with_sellers: true) }
  @votes.reset(items)
  for (run, differences) in runs {
    invariant shelf.has_cast(@votes)

    shelf.gather(edit @votes, run, differences, wanted.region)
  }

  // In a narrower scope, a seller's second item would have been a repost.
  if reach is :near_storage | :related_models {
    @holders = List.filled(shelf.repeat_seller_count + 1, 0)
    var first_vote = 0
    for (run, _) in runs {
      shelf.each_repeat(
        run,
        (seller, at) => contest(shelf, edit @votes, edit @holders[seller], first_vote + at),
      )
      first_vote += run.size()
    }
  }

  items
}

// Withdraws the weaker of a seller's vote so far and their vote at `at`.
pub inline fn contest(shelf: Shelf, edit votes: Votes, edit holder: u32, at: Int) {
  if holder == 0 {
    holder = u32(at + 1)
    return
  }

  held = Int(holder) - 1
  wins = shelf.is_stronger(pick(votes, at), pick(votes, held))
  votes.withdraw(if wins { held } else { at })
  holder = u32((if wins { at } else { held }) + 1)
}

pub inline fn pick(votes: Votes, at: Int) -> Pick {
  Pick { row: votes.rows[at], weight: votes.weights[at] }
}
