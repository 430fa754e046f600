// A suggestion that was worked out ahead of time. It's all in one place, so that reading it waits
// for memory only once.

import ./appraisal { Counts, PriceRange, Suggestion }
import ./money { Amount }
import ./scope { Scope }
import ./shelf { Offer, Shelf, Variant }
import ./support { Support, are_left_alone, comparable, describes, is_backed }
import ./votes { Weight }

// This many comparables are kept, which is as many as an appraisal lists by default.
pub const kept_strongest = 5

pub type Answer {
  range: PriceRange,
  items: u32,
  sellers: u32,
  used: u32,
  uncorrected: u32,
  scope: Scope,
  weights: [Weight; kept_strongest],
  offers: [Offer; kept_strongest],
  adjusted_prices: [Amount; kept_strongest],
  pub readonly used_rows: ProofOnly<List<u32>>,
}

pub spec fn Answer.is_sound(self, shelf: Shelf, mine: Variant, min_sellers: Int) -> Bool {
  @used >= min_sellers
    and (@used == @used_rows.size or @scope is :related_models)
    and is_backed(@range, shelf, mine, @used_rows, min_sellers)
    and are_left_alone(@scope, shelf, mine, @used_rows)
    and every at in 0..kept_strongest {
      any row in @used_rows {
        shelf.offers[row] == @offers[at] and shelf.price(row, mine) == @adjusted_prices[at]
      }
    }
}

// `support` has to have `kept_strongest` picks, or all that were used if there are fewer.
pub fn Answer.new(support: Support, shelf: Shelf, mine: Variant) -> Answer {
  claim every min_sellers: Int {
    if support.is_sound(shelf, mine, min_sellers) { result.is_sound(shelf, mine, min_sellers) }
  }

  Support { scope, counts, uncorrected, range, picks, used } = support
  var offers = [shelf.offers[picks[0].row]; kept_strongest], weights = [Weight(0); kept_strongest]
  var adjusted_prices = [shelf.adjusted_price(picks[0].row, mine); kept_strongest]
  for at in 0..min(counts.used, kept_strongest) {
    (offers[at], weights[at]) = (shelf.offers[picks[at].row], picks[at].weight)
    adjusted_prices[at] = shelf.adjusted_price(picks[at].row, mine)
  }

  Answer {
    range,
    items: u32(counts.items),
    sellers: u32(counts.sellers),
    used: u32(counts.used),
    uncorrected: u32(uncorrected),
    scope,
    weights,
    offers,
    adjusted_prices,
    used_rows: used,
  }
}

pub inline fn Answer.suggestion(self, max_strongest: Size) -> Suggestion {
  require max_strongest <= kept_strongest
  claim result.counts.used == @used and result.range == @range and result.scope == @scope
  claim every one in result.strongest {
    any at in 0..kept_strongest { describes(one, @offers[at], @adjusted_prices[at]) }
  }

  Suggestion {
    range: @range,
    scope: @scope,
    counts: Counts { items: @items, sellers: @sellers, used: @used },
    uncorrected: @uncorrected,
    strongest: List.filled_by(
      min(max_strongest, @used),
      at => comparable(@offers[at], @adjusted_prices[at], @weights[at]),
    ),
  }
}
