// Broadens a search until enough sellers support a range, and works out that range.

import ./estimate { Estimate }
import ./fence { Fence, Span, max_reach }
import ./fencing { standing_fence }
import ./levels
import ./listing { ListingId, SellerId }
import ./money { Amount }
import ./names { Profile }
import ./policy { Positive, PriceStep }
import ./rounding
import ./scope { Scope }
import ./search { Neighbors, Search, live_rows_differ }
import ./shelf { Offer, Pick, Shelf, Variant, prices_are_unchanged }
import ./sums
import ./vectors { each_where }
import ./votes { Votes, Weight }

// A refusal has the counts of the broadest scope.
pub type Appraisal = suggested(Suggestion) | too_few_sellers(Counts)

pub data Suggestion {
  range: PriceRange,
  scope: Scope,  // The narrowest that had enough sellers.
  counts: Counts,
  uncorrected: Size,  // The prices used that still differ in model, storage size or condition.
  strongest: List<Comparable>,  // The heaviest first.
}

// The center, and one spread to each side of it. That usually covers two thirds of the weight.
pub data PriceRange { low: Amount, price: Amount, high: Amount }

pub data Counts {
  items: Size = 0,    // The comparable items in the scope.
  sellers: Size = 0,  // Their different sellers, who each contribute one price.
  used: Size = 0,     // Those whose price was believed.
}

// This is 1 for an exact match that was posted today.
pub type Strength = Decimal(4)

pub data Comparable {
  id: ListingId,
  seller: SellerId,
  converted_price: Amount,  // In the market's currency, at today's value.
  adjusted_price: Amount,   // The same, once any guide has corrected it for my phone.
  weight: Strength,
}

pub spec fn describes(one: Comparable, offer: Offer, adjusted_price: Amount) -> Bool {
  one.id == offer.id
    and one.seller == offer.seller
    and one.converted_price == offer.converted_price
    and one.adjusted_price == adjusted_price
}

// An appraisal, with the rows whose prices it used. Only proofs can read those.
pub data Finding { appraisal: Appraisal, used: ProofOnly<List<u32>> = proof_only([]) }

pub spec fn Finding.is_sound(self, shelf: Shelf, mine: Variant, min_sellers: Int) -> Bool {
  match @appraisal {
    :too_few_sellers(counts) => counts.used < min_sellers and @used.size == 0
    :suggested(found) => found.counts.used >= min_sellers
      and (found.counts.used == @used.size or found.scope is :related_models)
      and is_backed(found.range, shelf, mine, @used, min_sellers)
      and are_left_alone(found.scope, shelf, mine, @used)
      and every one in found.strongest {
        any row in @used { describes(one, shelf.offers[row], shelf.price(row, mine)) }
      }
  }
}

pub fn appraise(
  shelf: Shelf,
  wanted: Profile,
  country_fence: Span?,
  min_sellers: Positive,
  price_step: PriceStep?,
  max_strongest: Size,
) -> Finding {
  claim result.is_sound(shelf, Variant.of(wanted), min_sellers)
  claim if result.appraisal is :suggested(found) { found.counts.used == result.used.size }

  var search = Search.new()
  near = Neighbors.of(shelf, wanted)
  match broaden(
    shelf,
    edit search,
    wanted,
    near,
    country_fence,
    :related_models,
    min_sellers,
    price_step,
    max_strongest,
  ) {
    :too_few(counts) => Finding { appraisal: :too_few_sellers(counts) }
    :enough(Support { scope, counts, uncorrected, range, picks, used }) => {
      comparables = picks.map(pick => {
        price = shelf.adjusted_price(pick.row, Variant.of(wanted))
        comparable(shelf.offers[pick.row], price, pick.weight)
      })

      Finding {
        appraisal: :suggested(Suggestion {
          range,
          scope,
          counts,
          uncorrected,
          strongest: comparables,
        }),
        used,
      }
    }
  }
}

// `used` has the row of each vote that was summed, and `picks` are the strongest of those, in
// order.
pub data Support {
  scope: Scope,
  counts: Counts,
  uncorrected: Size,
  range: PriceRange,
  picks: List<Pick>,
  used: ProofOnly<List<u32>>,
}

pub spec fn Support.is_sound(self, shelf: Shelf, mine: Variant, min_sellers: Int) -> Bool {
  @counts.used >= min_sellers
    and (@counts.used == @used.size or @scope is :related_models)
    and is_backed(@range, shelf, mine, @used, min_sellers)
    and are_left_alone(@scope, shelf, mine, @used)
    and are_among(@picks, @used)
}

// Whether a range may be offered for the rows that were used: they're from enough different
// sellers, and it lies within their adjusted prices.
pub spec fn is_backed(
  range: PriceRange,
  shelf: Shelf,
  mine: Variant,
  used: [u32],
  min_sellers: Int,
) -> Bool {
  (every row in used { row < shelf.offers.size and shelf.price(row, mine) > 0 })
    and used.size >= min_sellers
    and shelf.are_different_sellers(used)
    and range.low <= range.price <= range.high
    and (any row in used { shelf.price(row, mine) <= range.low })
    and any row in used { shelf.price(row, mine) >= range.high }
}

// Whether the rows keep their converted prices, if the scope has only my own phone.
pub spec fn are_left_alone(scope: Scope, shelf: Shelf, mine: Variant, used: [u32]) -> Bool {
  scope.has_other_phones() or every row in used {
    shelf.offers.get(row)?.converted_price == shelf.price(row, mine)
  }
}

pub spec fn are_among(picks: [Pick], rows: [u32]) -> Bool {
  every one in picks { rows.has(one.row) }
}

pub type Outcome = enough(Support) | too_few(Counts)

// Tries the scopes up to `broadest`. If there's a `country_fence`, a local scope believes no price
// outside it. `search` is only passed so that its memory can be used again.
pub fn broaden(
  shelf: Shelf,
  edit search: Search,
  wanted: Profile,
  near: Neighbors,
  country_fence: Span?,
  broadest: Scope,
  min_sellers: Positive,
  price_step: PriceStep?,
  max_strongest: Size,
) -> Outcome {
  proved require near.are_on(shelf, Variant.of(wanted))
  claim if result is :enough(support) { support.is_sound(shelf, Variant.of(wanted), min_sellers) }
  claim if result is :enough(support) {
    support.used == search.votes.live_rows(search.votes.size)
      and support.used.size == support.counts.used
  }

  claim if result is :enough(support) and support.scope is :exact | :older {
    if country_fence is some(believed) {
      every row in support.used { believed.has(shelf.levels[row]) }
    }
  }

  claim if result is :too_few(found) { found.used < min_sellers }

  mine = Variant.of(wanted)
  proof prices_are_unchanged(shelf, mine)
  var counts = Counts {}
  for scope in Scope.all[..=Int(broadest)] {
    // A scope that has too few items, or no new ones, is passed over.
    needed = match scope {
      // Without the check, the same items can have a wider fence.
      :other_regions if country_fence is not none => min_sellers
      // A refusal needs the counts of the last.
      :related_models => 0
      else => max(min_sellers, counts.items + 1)
    }

    items = search.gather(shelf, wanted, near, scope, needed) else continue
    counts = Counts { items, sellers: search.votes.count() }
    if scope.has_other_phones() { shelf.correct(edit search.votes, mine) }
    prove shelf.has_priced(search.votes, mine) and shelf.has_one_vote_each(search.votes)
    if scope is :exact | :older and country_fence is some(believed) {
      _ = search.votes.keep_only(believed)
    }

    fence = standing_fence(search.votes, min_sellers) else continue
    counts.used = search.votes.keep_only(fence.inside())
    if counts.used >= min_sellers {
      return :enough(
        support_from(
          shelf,
          edit search.votes,
          mine,
          near,
          scope,
          counts,
          fence,
          price_step,
          max_strongest,
        )
      )
    }
  }

  :too_few(counts)
}

// Works out a range from the votes that a scope's fence believes.
inline fn support_from(
  shelf: Shelf,
  edit votes: Votes,
  mine: Variant,
  near: Neighbors,
  scope: Scope,
  counts: Counts,
  fence: Fence,
  price_step: PriceStep?,
  max_strongest: Size,
) -> Support {
  proved require shelf.has_priced(votes, mine) and shelf.has_one_vote_each(votes)
  proved require votes.are_near(fence.median, max_reach) and votes.surround(fence.median)
  proved require counts.used == votes.live_rows(votes.size).size
  proved require are_left_alone(scope, shelf, mine, votes.live_rows(votes.size))
  claim result.scope == scope and result.counts == counts
  claim result.used == votes.live_rows(votes.size) and result.used.size == counts.used
  claim result.is_sound(shelf, mine, counts.used)
  claim votes.size == old votes.size
    and votes.rows == old votes.rows
    and votes.levels == old votes.levels

  // In this order, the picks keep their full weights, and their offers arrive from memory while the
  // range is worked out.
  var picks = contenders(shelf, votes, max_strongest)
  votes.limit_heaviest()
  range = range_of(shelf, mine, votes, fence, price_step)
  keep_strongest(shelf, edit picks, max_strongest)
  uncorrected = count_uncorrected(shelf, votes, mine, near, scope)
  proof live_rows_differ(shelf, votes, votes.size)
  used: ProofOnly<List<u32>> = proof_only(votes.live_rows(votes.size))
  Support { scope, counts, uncorrected, range, picks, used }
}

inline fn count_uncorrected(
  shelf: Shelf,
  votes: Votes,
  mine: Variant,
  near: Neighbors,
  scope: Scope,
) -> Size {
  if not scope.has_other_phones() { return 0 }

  // A family can have very many models, and none of the others is corrected if mine has no value.
  corrects_models = scope is :related_models and shelf.guide.has_model(mine.model)
  variants = if corrects_models { shelf.variants[..] } else { near.variants }
  var count = votes.count()
  for (variant, run) in variants {
    if shelf.guide.correction(variant, mine).is_complete {
      count -= votes.count_for_rows(run.start, run.end)
    }
  }

  count
}

// Every vote has to be inside the fence, and there has to be one.
pub simd fn range_of(
  shelf: Shelf,
  mine: Variant,
  votes: Votes,
  fence: Fence,
  price_step: PriceStep?,
) -> PriceRange {
  proved require shelf.has_priced(votes, mine)
  proved require votes.is_balanced()
  proved require votes.are_near(fence.median, max_reach) and votes.surround(fence.median)
  claim result.low <= result.price <= result.high
  claim any at in 0..votes.size {
    votes.weights[at] > 0 and shelf.price(votes.rows[at], mine) <= result.low
  }

  claim any at in 0..votes.size {
    votes.weights[at] > 0 and shelf.price(votes.rows[at], mine) >= result.high
  }

  // Levels rise with prices, so only the votes at the first and last levels need a closer look.
  extent = votes.extent()
  each_extreme(votes, extent, row => shelf.offers.prefetch(row))
  estimate = sums.estimate_of(votes, fence)

  var lowest = Amount.units(Int.max_value()), highest = Amount(0)
  each_extreme(votes, extent, row => {
    invariant highest == 0
      or (has_price(shelf, mine, votes, lowest) and has_price(shelf, mine, votes, highest))
    invariant highest > 0 or (highest == 0 and lowest.units == Int.max_value())

    price = shelf.adjusted_price(row, mine)
    (lowest, highest) = (min(lowest, price), max(highest, price))
  })

  range = range_around(estimate, lowest, highest)
  if price_step is some(step) { rounding.to_step(range, step, lowest, highest) } else { range }
}

pub spec fn has_price(shelf: Shelf, mine: Variant, votes: Votes, price: Amount) -> Bool {
  any at in 0..votes.size {
    votes.weights[at] > 0 and shelf.price(votes.rows[at], mine) == price
  }
}

inline fn each_extreme(votes: Votes, extent: Span, visit: fn(u32)) {
  each_where(
    votes.levels,
    0,
    votes.size,
    level => (level == extent.low) | (level == extent.high),
    at => visit(votes.rows[at]),
  )
}

pub fn range_around(estimate: Estimate, lowest: Amount, highest: Amount) -> PriceRange {
  require lowest <= highest
  claim lowest <= result.low <= result.price <= result.high <= highest

  level = Int(estimate.center)
  price = levels.price_near(level, lowest, highest)
  PriceRange {
    low: levels.price_near(level - estimate.spread, lowest, price),
    price,
    high: levels.price_near(level + estimate.spread, price, highest),
  }
}

// Returns some of the votes, in no order, which include the `limit` strongest.
pub simd fn contenders(shelf: Shelf, votes: Votes, limit: Size) -> List<Pick> {
  claim are_among(result, votes.live_rows(votes.size))

  var picks = List<Pick>()
  if limit == 0 { return picks }

  picks.reserve(few)
  least = votes.weight_to_rank(limit)
  each_where(
    votes.weights,
    0,
    votes.size,
    weight => weight >= least,
    at => {
      shelf.offers.prefetch(votes.rows[at])
      picks.push(Pick { row: votes.rows[at], weight: votes.weights[at] })

      // Any number of votes may tie, and sorting them all would be slow.
      if picks.size >= max(2 * limit, few) { keep_strongest(shelf, edit picks, limit) }
    },
  )

  picks
}

// This many picks can be ranked by comparing each with all of the others at once.
const few = 16

// Leaves up to `limit` of the picks, with the strongest first.
pub simd fn keep_strongest(shelf: Shelf, edit picks: List<Pick>, limit: Size) {
  claim every one in picks { (old picks).has(one) }

  if picks.size > few {
    picks.sort_with((a, b) => shelf.is_stronger(a, b))
  } else {
    var rows = [u32(0); few], weights = [0; few], ids = [0; few], ranks = [0; few]
    for at, pick in picks {
      (rows[at], weights[at], ids[at]) = (pick.row, pick.weight, Int(shelf.offers[pick.row].id))
    }

    // No two items have the same id, so no two get the same rank.
    for at in 0..picks.size {
      for k in 0..few {
        ranks[k] = ranks[k] +% Int(weights[at] +% Int(ids[at] > ids[k]) > weights[k])
      }
    }

    for at in 0..picks.size {
      picks[ranks[at]] = Pick { row: rows[at], weight: i16(weights[at]) }
    }
  }

  picks.truncate(limit)
}

pub inline fn comparable(offer: Offer, adjusted_price: Amount, weight: Weight) -> Comparable {
  Offer { id, seller, converted_price, .. } = offer
  Comparable { id, seller, converted_price, adjusted_price, weight: Strength.units(weight) }
}
