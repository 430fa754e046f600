// A suggestion that was worked out ahead of time. It's all in one place, so that reading it waits
// for memory only once.

import ./appraisal { Counts, PriceRange, Suggestion, Support, comparable }
import ./scope { Scope }
import ./shelf { Offer, Shelf }
import ./votes { Weight }

// This many comparables are kept, which is as many as an appraisal lists by default.
pub const kept_strongest = 5

pub type Answer {
  range: PriceRange,
  items: u32,
  sellers: u32,
  pub readonly used: u32,
  scope: Scope,
  weights: [Weight; kept_strongest],
  offers: [Offer; kept_strongest],
}

// `support` has to have `kept_strongest` picks, or all that were used if there are fewer.
pub fn Answer.new(support: Support, shelf: Shelf) -> Answer {
  Support { scope, counts, range, picks, .. } = support
  var offers = [shelf.offers[picks[0].row]; kept_strongest], weights = [Weight(0); kept_strongest]
  for at in 0..min(counts.used, kept_strongest) {
    (offers[at], weights[at]) = (shelf.offers[picks[at].row], picks[at].weight)
  }

  Answer {
    range,
    items: u32(counts.items),
    sellers: u32(counts.sellers),
    used: u32(counts.used),
    scope,
    weights,
    offers,
  }
}

pub inline fn Answer.suggestion(self, max_strongest: Size) -> Suggestion {
  require max_strongest <= kept_strongest
  claim result.counts.used == @used

  Suggestion {
    range: @range,
    scope: @scope,
    counts: Counts { items: @items, sellers: @sellers, used: @used },
    strongest: List.filled_by(
      min(max_strongest, @used),
      at => comparable(@offers[at], @weights[at]),
    ),
  }
}
