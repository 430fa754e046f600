// Gathers the items in a scope, and gives each seller one vote, so that nobody can flood the
// result.

part proofs/search

import masks
import ./fence { Span }
import ./fencing { standing_fence }
import ./names { Profile, unknown }
import ./policy { Positive }
import ./scope { Differences, Scope, bound }
import ./shelf { Pick, Run, Shelf, Variant, runs_have_their_variants }
import ./vectors { lanes, mask_where }
import ./votes { Votes }

// `holders` has an entry for each of a shelf's repeat sellers. After a scope in which a seller can
// have several items, that's one more than the position of their vote, or 0 if they have none.
pub type Search { pub votes: Votes, pub readonly holders: List<u32> }

pub fn Search.new() -> Search { Search { votes: Votes.new(), holders: [] } }

// The rows that a search for a phone starts from. `variants` are those of its model, `variant` has
// the rows of its own, and `local` those that are also from its region.
pub data Neighbors { variants: [(Variant, Run)], variant: Run, local: Run }

pub spec fn Neighbors.are_on(self, shelf: Shelf, mine: Variant) -> Bool {
  shelf.has_variants(@variants)
    and shelf.is_in_one_variant(@variant)
    and shelf.is_in_one_variant(@local)
    and (every row in @variant.start..@variant.end { shelf.variant_of(row) == mine })
    and every row in @local.start..@local.end { shelf.variant_of(row) == mine }
}

pub inline fn Neighbors.of(shelf: Shelf, wanted: Profile) -> Neighbors {
  claim result.are_on(shelf, Variant.of(wanted))

  proof runs_have_their_variants(shelf)
  variants = shelf.variants_of(wanted.model)
  variant = variants.first_where(
    ((one, _)) => (one.storage_gb == wanted.storage_gb) & (one.grade == wanted.grade)
  )?.1 else Run { start: 0, end: 0 }
  shelf.prefetch(variant)
  Neighbors { variants, variant, local: shelf.in_region(variant, wanted.region) }
}

// Replaces the votes with those of a scope, and returns its number of items. It may instead return
// none, if there are fewer than `needed`.
pub inline fn Search.gather(
  edit self,
  shelf: Shelf,
  wanted: Profile,
  near: Neighbors,
  reach: Scope,
  needed: Int,
) -> Size? {
  proved require near.are_on(shelf, Variant.of(wanted))
  claim if result is not none and not reach.has_other_phones() {
    every at in 0..@votes.size { shelf.variant_of(@votes.rows[at]) == Variant.of(wanted) }
  }

  claim if result is not none { shelf.has_cast(@votes) and shelf.has_one_vote_each(@votes) }

  match reach {
    :exact | :older | :other_regions => {
      run = if reach is :other_regions { near.variant } else { near.local }
      if run.size() < needed { none } else { @gather_run(shelf, run, wanted.region, reach) }
    }
    :near_condition | :near_storage => @gather_variants(shelf, near.variants, wanted, reach, needed)
    :related_models => @gather_variants(shelf, shelf.variants, wanted, reach, needed)
  }
}

// Returns the levels that `other_regions` believes for a variant, if it believes enough prices to
// check a region's. A fence ignores weights, so it's the same wherever the phone is.
pub fn Search.country_fence(edit self, shelf: Shelf, variant: Run, min_sellers: Positive) -> Span? {
  proved require shelf.is_in_one_variant(variant)

  if not can_check(variant.size(), min_sellers) { return none }
  _ = @gather_run(shelf, variant, unknown, :other_regions)
  inside = (try standing_fence(@votes, min_sellers)).inside()
  if can_check(@votes.count(inside), min_sellers) { inside } else { none }
}

// It takes three times `min_sellers`, which may be more than an Int holds.
fn can_check(prices: Size, min_sellers: Positive) -> Bool { prices / 3 >= min_sellers }

simd fn Search.gather_run(edit self, shelf: Shelf, run: Run, region: u32, reach: Scope) -> Size {
  proved require shelf.is_in_one_variant(run)
  claim shelf.has_cast(@votes) and shelf.has_one_vote_each(@votes)
  claim every at in 0..@votes.size { run.start <= @votes.rows[at] < run.end }

  @votes.reset(run.size())
  shelf.gather(edit @votes, run, 0, region, fresh_only: reach is :exact)
  @votes.count()
}

pub simd fn Search.gather_variants(
  edit self,
  shelf: Shelf,
  variants: [(Variant, Run)],
  wanted: Profile,
  reach: Scope,
  needed: Int,
) -> Size? {
  proved require shelf.has_variants(variants)
  claim if result is not none { shelf.has_cast(@votes) and shelf.has_one_vote_each(@votes) }

  chosen = runs_in_scope(shelf, variants, wanted, reach)
  items = chosen.sum(((run, _)) => run.size())
  if items < needed { return none }
  for (run, _) in chosen.first_items(64) { shelf.prefetch(run, with_sellers: true) }
  @votes.reset(items)

  spec runs = chosen.map(((run, _)) => run)
  for done, (run, differences) in chosen {
    invariant shelf.has_cast(@votes) and are_laid_out(@votes, runs, done)
    invariant Int(reach) > Int(Scope.near_condition)
      or every at in 0..@votes.size { is_of_product(shelf, @votes.rows[at], wanted) }

    shelf.gather(edit @votes, run, differences, wanted.region)
  }

  // In a narrower scope, a seller's second item would have been a repost.
  if reach is :near_storage | :related_models {
    @holders = List.filled(shelf.repeat_seller_count + 1, 0)
    var first_vote = 0
    for done, (run, _) in chosen {
      invariant first_vote == votes_before(runs, done)
        and are_held(shelf, @votes, @holders, first_vote)

      contest_run(shelf, edit @votes, edit @holders, run, first_vote, _ => {})
      first_vote += run.size()
    }

    proof holders_leave_one_each(shelf, @votes, @holders)
  }

  items
}

// Returns the runs of the variants that are in a scope, and how each differs from the phone.
inline fn runs_in_scope(
  shelf: Shelf,
  variants: [(Variant, Run)],
  wanted: Profile,
  reach: Scope,
) -> List<(Run, Differences)> {
  proved require shelf.has_variants(variants)
  claim are_runs_on(shelf, result.map(((run, _)) => run))
  claim Int(reach) > Int(Scope.near_condition)
    or every (run, _) in result { is_run_of_product(shelf, run, wanted) }

  var runs = List.filled(variants.size, (Run { start: 0, end: 0 }, Differences(0)))
  var count = 0
  for done, (variant, run) in variants {
    invariant every i in 0..count {
      runs[i].0.start <= runs[i].0.end <= shelf.offers.size
        and (done == variants.size or runs[i].0.end <= variants[done].1.start)
    }

    differences = variant.differences(wanted)
    runs[count] = (run, differences)
    count += Int(differences < bound(reach))
  }

  runs.truncate(count)
  runs
}

// Has each repeat seller's vote in a run contest their vote so far. The run's votes start at
// `first_vote`. `on_first` gets the number of each seller who had none.
pub inline fn contest_run(
  shelf: Shelf,
  edit votes: Votes,
  edit holders: [u32],
  run: Run,
  first_vote: Size,
  on_first: fn(u32),
) {
  spec end = first_vote + run.end - run.start
  proved require run.start <= run.end and end <= votes.size and shelf.has_cast(votes)
  proved require every at in first_vote..end { votes.rows[at] == run.start + at - first_vote }
  proved require are_held(shelf, votes, holders, first_vote)
  claim are_held(shelf, votes, holders, end)
  claim votes.size == old votes.size and votes.rows == old votes.rows and shelf.has_cast(votes)

  for first in Int(run.start)..Int(run.end) by lanes {
    // Each repeat seller has one vote left among the rows that have been passed.
    invariant are_held(shelf, votes, holders, first_vote + min(first, run.end) - run.start)

    var mask = mask_where(shelf.repeat_sellers, first, run.end, seller => seller != 0)
    spec var from = 0
    while mask != 0 {
      invariant votes.size == old votes.size
        and votes.rows == old votes.rows
        and shelf.has_cast(votes)
      invariant 0 <= from <= lanes and first + from <= run.end
      invariant every k in 0..64 {
        has_bit(mask, k)
          == (from <= k < lanes and first + k < run.end and shelf.repeat_sellers[first + k] != 0)
      }

      invariant are_held(shelf, votes, holders, first_vote + first + from - run.start)

      row = first + masks.first_set_bit(mask)
      prove every earlier in first + from..row { shelf.repeat_sellers[earlier] == 0 }

      seller = shelf.repeat_sellers[row]
      if holders[seller] == 0 { on_first(seller) }
      contest(shelf, edit votes, edit holders[seller], first_vote + row - run.start)
      spec from = row + 1 - first
      mask = masks.clear_first_set_bit(mask)
    }
  }
}

// Withdraws the weaker of a seller's vote so far and their vote at `at`.
inline fn contest(shelf: Shelf, edit votes: Votes, edit holder: u32, at: Int) {
  claim votes.is_part_of(old votes)
  claim holder == at + 1 or (holder == old holder and votes.weights.get(at) == 0)
  claim holder == old holder or old holder == 0 or votes.weights.get(old holder - 1) == 0

  if holder == 0 {
    holder = u32(at + 1)
    return
  }

  held = Int(holder) - 1
  wins = shelf.is_stronger(pick(votes, at), pick(votes, held))
  votes.withdraw(if wins { held } else { at })
  holder = u32((if wins { at } else { held }) + 1)
}

pub inline fn pick(votes: Votes, at: Int) -> Pick {
  Pick { row: votes.rows[at], weight: votes.weights[at] }
}
