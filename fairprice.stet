// Suggests an asking price for a used phone, from the listings of comparable ones.
//
// Make a Market from a day's listings and Rates, and then call its `appraise` for each phone.

pub module

import ./src/appraisal
import ./src/guide
import ./src/listing
import ./src/market
import ./src/money
import ./src/policy
import ./src/scope
import ./src/screening

pub type Positive = policy.Positive

// Money and rates.
pub type Amount = money.Amount
pub type Currency = money.Currency
pub type Ratio = money.Ratio
pub type Rate = money.Rate
pub type Rates = money.Rates
pub type RateFault = money.RateFault
pub type BadRate = money.BadRate

// Listings.
pub type Listing = listing.Listing
pub type ListingId = listing.ListingId
pub type SellerId = listing.SellerId
pub type Phone = listing.Phone
pub type Name = listing.Name
pub type Condition = listing.Condition

// A price guide, which is optional.
pub type Guide = guide.Guide
pub type GuideEntry = guide.GuideEntry
pub type GuideFault = guide.GuideFault
pub type BadGuide = guide.BadGuide

// The market that's made from them.
pub type Market = market.Market
pub type Policy = policy.Policy
pub type PriceStep = policy.PriceStep
pub type SetAside = market.SetAside
pub type Reason = screening.Reason
pub type NoRate = market.NoRate

// Its answers.
pub type Appraisal = appraisal.Appraisal
pub type Suggestion = appraisal.Suggestion
pub type PriceRange = appraisal.PriceRange
pub type Scope = scope.Scope
pub type Counts = appraisal.Counts
pub type Comparable = appraisal.Comparable
pub type Strength = appraisal.Strength
