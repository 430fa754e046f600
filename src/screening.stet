// Decides whether a listing can be used, and what its price is worth today.

import time { Date }
import ./listing { Listing }
import ./money { Amount, Rates, Ratio }
import ./placeholders
import ./policy { Policy }

// Why a listing was set aside. If several apply, the first is given.
pub type Reason =
  | future_dated
  | stale
  | placeholder
  | no_rate
  | out_of_range  // The adjusted price rounds to nothing, or is too large for an Amount.
  | repost

pub data Usable { adjusted_price: Amount, age_days: Size, is_doubtful: Bool }

pub type Verdict = usable(Usable) | set_aside(Reason)

// Prices are adjusted to `today`, and to the currency that has `target_rate` on that day. Many
// listings share a currency and an age, so `known_rates` keeps the rate for each pair.
pub type Screener {
  rates: read Rates,
  today: Date,
  target_rate: Ratio,
  max_age_days: Size,
  known_rates: Map<u64, Ratio?>,
}

pub fn Screener.new(rates: Rates, today: Date, target_rate: Ratio, policy: Policy) -> Screener {
  Screener { rates, today, target_rate, max_age_days: policy.max_age_days, known_rates: Map() }
}

pub inline fn Screener.screen(edit self, listing: Listing) -> Verdict {
  tested claim if result is :usable(usable) {
    0 <= time.days_between(listing.posted, @today) <= @max_age_days
      and @rates.on(listing.currency, listing.posted) is not none
      and usable.adjusted_price > 0
  }

  age_days = time.days_between(listing.posted, @today)
  if age_days < 0 { return :set_aside(:future_dated) }
  if age_days > @max_age_days { return :set_aside(:stale) }

  credibility = placeholders.credibility(listing.price)
  if credibility is :placeholder { return :set_aside(:placeholder) }

  code = u64(listing.currency.bytes.load_le16(0)) | (u64(listing.currency[2]) << 16)
  rates = @rates
  known = @known_rates.get_or_insert_by(
    (u64(age_days) << 24) | code,
    () => rates.on(listing.currency, listing.posted),
  )
  rate = known else return :set_aside(:no_rate)
  adjusted_price =
    money.convert(listing.price, rate, @target_rate) else return :set_aside(:out_of_range)
  if adjusted_price <= 0 { return :set_aside(:out_of_range) }

  :usable(Usable { adjusted_price, age_days, is_doubtful: credibility is :doubtful })
}
