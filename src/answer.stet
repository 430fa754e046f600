// A suggestion that was worked out ahead of time, in as little memory as will do.

import ./appraisal { Counts, PriceRange, Suggestion, Support, comparables }
import ./scope { Scope }
import ./shelf { Pick, Shelf }
import ./votes { Weight }

// This many comparables are kept, which is as many as an appraisal lists by default.
pub const kept_strongest = 5

pub type Answer {
  range: PriceRange,
  items: u32,
  sellers: u32,
  pub readonly used: u32,
  scope: Scope,
  rows: [u32; kept_strongest],
  weights: [Weight; kept_strongest],
}

// `strongest` has the first `kept_strongest` of the votes that were used, or all if there are
// fewer.
pub fn Answer.new(support: Support, strongest: [Pick]) -> Answer {
  require strongest.size == min(support.counts.used, kept_strongest)

  var rows = [u32(0); kept_strongest], weights = [Weight(0); kept_strongest]
  for at, pick in strongest { (rows[at], weights[at]) = (pick.row, pick.weight) }
  Support { scope, counts, range } = support
  Answer {
    range,
    items: u32(counts.items),
    sellers: u32(counts.sellers),
    used: u32(counts.used),
    scope,
    rows,
    weights,
  }
}

pub inline fn Answer.suggestion(self, shelf: Shelf, max_strongest: Size) -> Suggestion {
  require max_strongest <= kept_strongest

  var picks = [Pick { row: 0, weight: 0 }; kept_strongest]
  for at in 0..kept_strongest { picks[at] = Pick { row: @rows[at], weight: @weights[at] } }
  Suggestion {
    range: @range,
    scope: @scope,
    counts: Counts { items: @items, sellers: @sellers, used: @used },
    strongest: comparables(shelf, picks[..min(max_strongest, @used)]),
  }
}
