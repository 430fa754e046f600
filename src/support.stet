// What a suggestion rests on, in terms of a shelf's rows. A search and a stored answer both start
// from this.

import ./appraisal { Comparable, Counts, PriceRange, Strength }
import ./money { Amount }
import ./ranking { are_among }
import ./scope { Scope }
import ./shelf { Offer, Pick, Shelf, Variant }
import ./votes { Weight }

// `used` has the row of each vote that was summed, and `picks` are the strongest of those, in
// order.
pub data Support {
  scope: Scope,
  counts: Counts,
  uncorrected: Size,
  range: PriceRange,
  picks: List<Pick>,
  used: ProofOnly<List<u32>>,
}

pub spec fn Support.is_sound(self, shelf: Shelf, mine: Variant, min_sellers: Int) -> Bool {
  @counts.used >= min_sellers
    and (@counts.used == @used.size or @scope is :related_models)
    and is_backed(@range, shelf, mine, @used, min_sellers)
    and are_left_alone(@scope, shelf, mine, @used)
    and are_among(@picks, @used)
}

// Whether a range may be offered for the rows that were used: they're from enough different
// sellers, and it lies within their adjusted prices.
pub spec fn is_backed(
  range: PriceRange,
  shelf: Shelf,
  mine: Variant,
  used: [u32],
  min_sellers: Int,
) -> Bool {
  (every row in used { row < shelf.offers.size and shelf.price(row, mine) > 0 })
    and used.size >= min_sellers
    and shelf.are_different_sellers(used)
    and range.low <= range.price <= range.high
    and (any row in used { shelf.price(row, mine) <= range.low })
    and any row in used { shelf.price(row, mine) >= range.high }
}

// Whether the rows keep their converted prices, if the scope has only my own phone.
pub spec fn are_left_alone(scope: Scope, shelf: Shelf, mine: Variant, used: [u32]) -> Bool {
  scope.has_other_phones() or every row in used {
    shelf.offers.get(row)?.converted_price == shelf.price(row, mine)
  }
}

pub inline fn comparable(offer: Offer, adjusted_price: Amount, weight: Weight) -> Comparable {
  Offer { id, seller, converted_price, .. } = offer
  Comparable { id, seller, converted_price, adjusted_price, weight: Strength.units(weight) }
}

pub spec fn describes(one: Comparable, offer: Offer, adjusted_price: Amount) -> Bool {
  one.id == offer.id
    and one.seller == offer.seller
    and one.converted_price == offer.converted_price
    and one.adjusted_price == adjusted_price
}
