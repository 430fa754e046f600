// The answer that a caller gets for a phone.

import ./listing { ListingId, SellerId }
import ./money { Amount }
import ./scope { Scope }

// A refusal has the counts of the broadest scope.
pub type Appraisal = suggested(Suggestion) | too_few_sellers(Counts)

pub data Suggestion {
  range: PriceRange,
  scope: Scope,  // The narrowest that had enough sellers.
  counts: Counts,
  uncorrected: Size,  // The prices used that still differ in model, storage size or condition.
  strongest: List<Comparable>,  // The heaviest first.
}

// The center, and one spread to each side of it. That usually covers two thirds of the weight.
pub data PriceRange { low: Amount, price: Amount, high: Amount }

pub data Counts {
  items: Size = 0,    // The comparable items in the scope.
  sellers: Size = 0,  // Their different sellers, who each contribute one price.
  used: Size = 0,     // Those whose price was believed.
}

// This is 1 for an exact match that was posted today.
pub type Strength = Decimal(4)

pub data Comparable {
  id: ListingId,
  seller: SellerId,
  converted_price: Amount,  // In the market's currency, at today's value.
  adjusted_price: Amount,   // The same, once any guide has corrected it for my phone.
  weight: Strength,
}
