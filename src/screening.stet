// Decides whether a listing can be used, and what its price is worth today.

import time { Date }
import ./cache { Cache, mixed }
import ./listing { Listing }
import ./money { Amount, Currency, Rates, Ratio }
import ./placeholders

// Why a listing was set aside. If several apply, the first is given.
pub type Reason =
  | future_dated
  | stale
  | placeholder
  | no_rate
  | out_of_range  // The adjusted price rounds to nothing, or is too large for an Amount.
  | repost

pub data Usable { adjusted_price: Amount, age_days: Size, is_doubtful: Bool }

pub type Verdict = usable(Usable) | set_aside(Reason)

// Prices are adjusted to `today`, and to the currency that has `target_rate` on that day.
pub data Terms { rates: read Rates, today: Date, target_rate: Ratio, max_age_days: Size }

// Many listings share a currency and a date, so `days` keeps what follows from each pair.
pub type Screener { terms: Terms, days: Cache<u64, Day> }

// `rate` is 0 if there's none.
data Day { age_days: Int, rate: Ratio }

// `expected` is roughly how many listings will be screened.
pub fn Screener.new(take terms: Terms, expected: Size) -> Screener {
  Screener { terms, days: Cache.new(min(expected, 4000), (0, Day { age_days: 0, rate: 0 })) }
}

inline fn Screener.day(edit self, currency: Currency, posted: Date) -> Day {
  code = u64(currency.bytes.load_le16(0)) | (u64(currency[2]) << 16)
  date = u64((posted.year * 12 + posted.month) * 31 + posted.day)
  terms = @terms

  // One currency's dates take neighboring slots, so that they never collide.
  @days.get_or_put((date << 24) | code, mixed(code, 0) +% date, () => Day {
    age_days: time.days_between(posted, terms.today),
    rate: terms.rates.on(currency, posted) else 0,
  })
}

pub inline fn Screener.screen(edit self, listing: Listing) -> Verdict {
  claim if result is :usable(usable) { usable.adjusted_price > 0 }
  tested claim if result is :usable(_) {
    0 <= time.days_between(listing.posted, @terms.today) <= @terms.max_age_days
      and @terms.rates.on(listing.currency, listing.posted) is not none
  }

  Day { age_days, rate } = @day(listing.currency, listing.posted)
  if age_days < 0 { return :set_aside(:future_dated) }
  if age_days > @terms.max_age_days { return :set_aside(:stale) }

  credibility = placeholders.credibility(listing.price)
  if credibility is :placeholder { return :set_aside(:placeholder) }

  if rate == 0 { return :set_aside(:no_rate) }
  adjusted_price =
    money.convert(listing.price, rate, @terms.target_rate) else return :set_aside(:out_of_range)
  if adjusted_price <= 0 { return :set_aside(:out_of_range) }

  :usable(Usable { adjusted_price, age_days, is_doubtful: credibility is :doubtful })
}
