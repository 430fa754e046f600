// Broadens a search until enough sellers support a range.

import ./appraisal { Appraisal, Counts, Suggestion }
import ./fence { Fence, Span, max_reach }
import ./fencing { standing_fence }
import ./names { Profile }
import ./policy { Policy }
import ./ranges { range_of }
import ./ranking { contenders, keep_strongest }
import ./scope { Scope }
import ./search { Neighbors, Search, live_rows_differ }
import ./shelf { Shelf, Variant, prices_are_unchanged }
import ./support { Support, are_left_alone, comparable, describes, is_backed }
import ./votes { Votes }

// An appraisal, with the rows whose prices it used. Only proofs can read those.
pub data Finding { appraisal: Appraisal, used: ProofOnly<List<u32>> = proof_only([]) }

pub spec fn Finding.is_sound(self, shelf: Shelf, mine: Variant, min_sellers: Int) -> Bool {
  match @appraisal {
    :too_few_sellers(counts) => counts.used < min_sellers and @used.size == 0
    :suggested(found) => found.counts.used >= min_sellers
      and (found.counts.used == @used.size or found.scope is :related_models)
      and is_backed(found.range, shelf, mine, @used, min_sellers)
      and are_left_alone(found.scope, shelf, mine, @used)
      and every one in found.strongest {
        any row in @used { describes(one, shelf.offers[row], shelf.price(row, mine)) }
      }
  }
}

// What's asked of a shelf. A local scope believes no price outside any `country_fence`.
pub data Query {
  wanted: Profile,
  near: Neighbors,
  country_fence: Span?,
  max_strongest: Size,
  broadest: Scope = :related_models,
}

pub fn appraise(
  shelf: Shelf,
  wanted: Profile,
  country_fence: Span?,
  policy: Policy,
  max_strongest: Size,
) -> Finding {
  claim result.is_sound(shelf, Variant.of(wanted), policy.min_sellers)
  claim if result.appraisal is :suggested(found) { found.counts.used == result.used.size }

  var search = Search.new()
  query = Query { wanted, near: Neighbors.of(shelf, wanted), country_fence, max_strongest }
  match broaden(shelf, edit search, query, policy) {
    :too_few(counts) => Finding { appraisal: :too_few_sellers(counts) }
    :enough(Support { scope, counts, uncorrected, range, picks, used }) => {
      comparables = picks.map(pick => {
        price = shelf.adjusted_price(pick.row, Variant.of(wanted))
        comparable(shelf.offers[pick.row], price, pick.weight)
      })

      Finding {
        appraisal: :suggested(Suggestion {
          range,
          scope,
          counts,
          uncorrected,
          strongest: comparables,
        }),
        used,
      }
    }
  }
}

pub type Outcome = enough(Support) | too_few(Counts)

// Tries each scope in turn. `search` is only passed so that its memory can be used again.
pub fn broaden(shelf: Shelf, edit search: Search, query: Query, policy: Policy) -> Outcome {
  proved require query.near.are_on(shelf, Variant.of(query.wanted))
  claim if result is :enough(support) {
    support.is_sound(shelf, Variant.of(query.wanted), policy.min_sellers)
  }

  claim if result is :enough(support) {
    support.used == search.votes.live_rows(search.votes.size)
      and support.used.size == support.counts.used
  }

  claim if result is :enough(support) and support.scope is :exact | :older {
    if query.country_fence is some(believed) {
      every row in support.used { believed.has(shelf.levels[row]) }
    }
  }

  claim if result is :too_few(found) { found.used < policy.min_sellers }

  Query { wanted, near, country_fence, broadest, .. } = query
  min_sellers = policy.min_sellers
  mine = Variant.of(wanted)
  proof prices_are_unchanged(shelf, mine)
  var counts = Counts {}
  for scope in Scope.all[..=Int(broadest)] {
    // A scope that has too few items, or no new ones, is passed over.
    needed = match scope {
      // Without the check, the same items can have a wider fence.
      :other_regions if country_fence is not none => min_sellers
      // A refusal needs the counts of the last.
      :related_models => 0
      else => max(min_sellers, counts.items + 1)
    }

    items = search.gather(shelf, wanted, near, scope, needed) else continue
    counts = Counts { items, sellers: search.votes.count() }
    if scope.has_other_phones() { shelf.correct(edit search.votes, mine) }
    prove shelf.has_priced(search.votes, mine) and shelf.has_one_vote_each(search.votes)
    if scope is :exact | :older and country_fence is some(believed) {
      _ = search.votes.keep_only(believed)
    }

    fence = standing_fence(search.votes, min_sellers) else continue
    counts.used = search.votes.keep_only(fence.inside())
    if counts.used >= min_sellers {
      reached = Reached { scope, counts, fence }
      return :enough(support_from(shelf, edit search.votes, reached, query, policy))
    }
  }

  :too_few(counts)
}

// The first scope whose fence believes enough prices.
data Reached { scope: Scope, counts: Counts, fence: Fence }

// Works out a range from the votes that its fence believes.
inline fn support_from(
  shelf: Shelf,
  edit votes: Votes,
  reached: Reached,
  query: Query,
  policy: Policy,
) -> Support {
  spec wanted = Variant.of(query.wanted)
  spec median = reached.fence.median
  proved require shelf.has_priced(votes, wanted) and shelf.has_one_vote_each(votes)
  proved require votes.are_near(median, max_reach) and votes.surround(median)
  proved require reached.counts.used == votes.live_rows(votes.size).size
  proved require are_left_alone(reached.scope, shelf, wanted, votes.live_rows(votes.size))
  claim result.scope == reached.scope and result.counts == reached.counts
  claim result.used == votes.live_rows(votes.size) and result.used.size == reached.counts.used
  claim result.is_sound(shelf, wanted, reached.counts.used)
  claim votes.size == old votes.size
    and votes.rows == old votes.rows
    and votes.levels == old votes.levels

  Reached { scope, counts, fence } = reached
  mine = Variant.of(query.wanted)

  // In this order, the picks keep their full weights, and their offers arrive from memory while the
  // range is worked out.
  var picks = contenders(shelf, votes, query.max_strongest)
  votes.limit_heaviest()
  range = range_of(shelf, mine, votes, fence, policy.price_step)
  keep_strongest(shelf, edit picks, query.max_strongest)
  uncorrected = count_uncorrected(shelf, votes, mine, query.near, scope)
  proof live_rows_differ(shelf, votes, votes.size)
  used: ProofOnly<List<u32>> = proof_only(votes.live_rows(votes.size))
  Support { scope, counts, uncorrected, range, picks, used }
}

inline fn count_uncorrected(
  shelf: Shelf,
  votes: Votes,
  mine: Variant,
  near: Neighbors,
  scope: Scope,
) -> Size {
  if not scope.has_other_phones() { return 0 }

  // A family can have very many models, and none of the others is corrected if mine has no value.
  corrects_models = scope is :related_models and shelf.guide.has_model(mine.model)
  variants = if corrects_models { shelf.variants[..] } else { near.variants }
  var count = votes.count()
  for (variant, run) in variants {
    if shelf.guide.correction(variant, mine).is_complete {
      count -= votes.count_for_rows(run.start, run.end)
    }
  }

  count
}
