// Decides whether a listing can be used, and what its price is worth today.

import time { Date }
import ./listing { Listing }
import ./money { Amount, Rates, Ratio }
import ./placeholders
import ./policy { Policy }

// Why a listing was set aside. If several apply, the first is given.
pub type Reason =
  | future_dated
  | stale
  | placeholder
  | no_rate
  | out_of_range  // The adjusted price rounds to nothing, or is too large for an Amount.
  | repost

pub data Usable { adjusted_price: Amount, age_days: Size, is_doubtful: Bool }

pub type Verdict = usable(Usable) | set_aside(Reason)

// The day and the currency that prices are adjusted to, given by that currency's rate on that day.
pub data Target { today: Date, rate: Ratio }

pub fn screen(listing: Listing, rates: Rates, target: Target, policy: Policy) -> Verdict {
  claim if result is :usable(usable) {
    0 <= time.days_between(listing.posted, target.today) <= policy.max_age_days
      and rates.on(listing.currency, listing.posted) is not none
      and usable.adjusted_price > 0
  }

  age_days = time.days_between(listing.posted, target.today)
  if age_days < 0 { return :set_aside(:future_dated) }
  if age_days > policy.max_age_days { return :set_aside(:stale) }

  credibility = placeholders.credibility(listing.price)
  if credibility is :placeholder { return :set_aside(:placeholder) }

  rate = rates.on(listing.currency, listing.posted) else return :set_aside(:no_rate)
  adjusted_price =
    money.convert(listing.price, rate, target.rate) else return :set_aside(:out_of_range)
  if adjusted_price <= 0 { return :set_aside(:out_of_range) }

  :usable(Usable { adjusted_price, age_days, is_doubtful: credibility is :doubtful })
}
