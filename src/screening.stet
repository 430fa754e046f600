// Decides whether a listing can be used, and what its price is worth today.

import time { Date }
import ./cache { Cache, mixed }
import ./listing { Listing }
import ./money { Amount, Currency, Rates, Ratio }
import ./placeholders

// Why a listing was set aside. If several apply, the first is given.
pub type Reason =
  | future_dated
  | stale
  | placeholder
  | no_rate
  | out_of_range  // The converted price rounds to nothing, or is too large for an Amount.
  | repost

pub data Usable { converted_price: Amount, age_days: Size, is_doubtful: Bool }

pub type Verdict = usable(Usable) | set_aside(Reason)

// Prices are converted to `today`, and to the currency that has `target_rate` on that day.
pub data Terms { rates: read Rates, today: Date, target_rate: Ratio, max_age_days: Size }

// Whether a listing may be used at this price. It isn't stale, from the future or a placeholder,
// there's a rate for the day that it was posted, and its price was converted by that rate.
pub spec fn Terms.admits(self, listing: Listing, converted_price: Amount) -> Bool {
  0 <= time.days_between(listing.posted, @today) <= @max_age_days
    and placeholders.credibility(listing.price) is not :placeholder
    and @rates.on(listing.currency, listing.posted) is some(rate)
    and rate > 0
    and money.convert(listing.price, rate, @target_rate) == converted_price
    and converted_price > 0
}

// Many listings share a currency and a date, so `days` keeps what follows from each pair.
pub type Screener { pub readonly terms: Terms, days: Cache<u64, Day> }
  // The cache never gives one pair's day for another.
  claim every (key, day) in @days.slots {
    every currency: Currency {
      every posted: Date {
        if key_of(currency, posted) == key { day.is_for(@terms, currency, posted) }
      }
    }
  }

// `rate` is 0 if there's none.
data Day { age_days: Int, rate: Ratio }

spec fn Day.is_for(self, terms: Terms, currency: Currency, posted: Date) -> Bool {
  @age_days == time.days_between(posted, terms.today)
    and (@rate == 0 or terms.rates.on(currency, posted) == @rate)
}

// No pair has the key 0.
spec fn key_of(currency: Currency, posted: Date) -> Int {
  date = (posted.year * 12 + posted.month) * 31 + posted.day
  date * (1 << 24) + Int(currency[2]) * (1 << 16) + Int(currency[1]) * (1 << 8) + currency[0]
}

// `expected` is roughly how many listings will be screened.
pub fn Screener.new(take terms: Terms, expected: Size) -> Screener {
  Screener { terms, days: Cache.new(min(expected, 4000), (0, Day { age_days: 0, rate: 0 })) }
}

inline fn Screener.day(edit self, currency: Currency, posted: Date) -> Day {
  claim identical(@terms, old @terms) and result.is_for(@terms, currency, posted)

  code = u64(currency.bytes.load_le16(0)) | (u64(currency[2]) << 16)
  date = u64((posted.year * 12 + posted.month) * 31 + posted.day)
  terms = @terms

  // One currency's dates take neighboring slots, so that they never collide.
  @days.get_or_put((date << 24) | code, mixed(code, 0) +% date, () => Day {
    age_days: time.days_between(posted, terms.today),
    rate: terms.rates.on(currency, posted) else 0,
  })
}

pub inline fn Screener.screen(edit self, listing: Listing) -> Verdict {
  claim identical(@terms, old @terms)
  claim if result is :usable(usable) { @terms.admits(listing, usable.converted_price) }

  Day { age_days, rate } = @day(listing.currency, listing.posted)
  if age_days < 0 { return :set_aside(:future_dated) }
  if age_days > @terms.max_age_days { return :set_aside(:stale) }

  credibility = placeholders.credibility(listing.price)
  if credibility is :placeholder { return :set_aside(:placeholder) }

  if rate == 0 { return :set_aside(:no_rate) }
  converted_price =
    money.convert(listing.price, rate, @terms.target_rate) else return :set_aside(:out_of_range)
  if converted_price <= 0 { return :set_aside(:out_of_range) }

  :usable(Usable { converted_price, age_days, is_doubtful: credibility is :doubtful })
}
