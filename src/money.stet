// Amounts, currencies, and the dated rates that make prices comparable.

import time { Date }

pub type Amount = Decimal(2)

// A code of three capital letters, such as "MXN".
pub type Currency = Text where it.size == 3 and it.bytes.all(c => c is 'A'..='Z')

pub type Ratio = Decimal(8)

// On `date`, one unit of the base currency cost `per_base` units of `currency`.
pub data Rate { currency: Currency, date: Date, per_base: Ratio }

pub type RateFault = not_positive | conflicting | base_is_not_one
pub data BadRate { rate: Rate, fault: RateFault }

BadRate is Shown {
  fn text(self) -> Text {
    complaint = match @fault {
      :not_positive => "isn't above zero"
      :conflicting => "is given twice, with different values"
      :base_is_not_one => "has to be 1, since that's the base currency"
    }

    "the rate for {@rate.currency} on {@rate.date} {complaint}"
  }
}

// Each currency's history is in order of date.
pub type Rates { base: Currency, max_age_days: Size, histories: Map<Text, List<Rate>> }
  claim every _, history in @histories { are_in_order(history) }

spec fn are_in_order(rates: [Rate]) -> Bool {
  every j in 0..rates.size {
    every i in 0..j { rates[i].date <= rates[j].date }
  }
}

// Takes rates in any order. Each one holds until the next, but for no more than `max_age_days`
// after its date, which by default is enough for a weekend and holidays.
pub fn Rates.new(base: Currency, rates: [Rate], max_age_days: Size = 7) -> Rates fails BadRate {
  // Only the rates that were given are kept, each under its own currency.
  claim if succeeds {
    result.base == base
      and result.max_age_days == max_age_days
      and every currency, history in result.histories {
        every rate in history { rate.currency == currency and rates.has(rate) }
      }
  }

  var histories = Map<Text, List<Rate>>()
  by_date = rates.sorted_by(rate => rate.date)
  for done, rate in by_date {
    invariant every currency, kept in histories {
      are_in_order(kept) and every earlier in kept {
        earlier.currency == currency and by_date[..done].has(earlier)
      }
    }

    if rate.per_base <= 0 { fail BadRate { rate, fault: :not_positive } }
    if rate.currency == base and rate.per_base != 1 {
      fail BadRate { rate, fault: :base_is_not_one }
    }

    edit history = histories.get_or_insert(rate.currency, [])
    if history.last() is some(last) and last.date == rate.date and last.per_base != rate.per_base {
      fail BadRate { rate, fault: :conflicting }
    }

    history.push(rate)
  }

  Rates { base, max_age_days, histories }
}

// Returns the rate that held on `date`, or none if there's no recent one.
pub fn Rates.on(self, currency: Str, date: Date) -> Ratio? {
  // A rate never comes from the future, or from too long ago.
  claim if currency != @base and result is some(per_base) {
    @histories.get(currency) is some(rates) and any rate in rates {
      rate.per_base == per_base and 0 <= time.days_between(rate.date, date) <= @max_age_days
    }
  }

  // It's the latest by that date, and a recent one is always found.
  claim if currency != @base and @histories.get(currency) is some(rates) {
    every rate in rates {
      if 0 <= time.days_between(rate.date, date) <= @max_age_days {
        any found in rates { result == found.per_base and rate.date <= found.date <= date }
      }
    }
  }

  claim if currency == @base { result == 1 }

  if currency == @base { return 1 }
  history = try @histories.get(currency)
  known = history.partition_point(rate => rate.date <= date)
  latest = try history[..known].last()
  if time.days_between(latest.date, date) <= @max_age_days { latest.per_base } else { none }
}

// Converts a price to the base currency at the rate `from`, and out of it at the rate `to`,
// rounding once. Returns none if the result is too large for an Amount.
pub inline fn convert(price: Amount, from: Ratio, to: Ratio) -> Amount? {
  require from > 0
  claim result == price.mul_div_decimal(to, from, :half_even)

  // For any ordinary price, this is one division, and no branch that's hard to predict.
  (cents, times, over) = (u64.wrap(price.units), u64.wrap(to.units), u64(from.units))
  high = cents.mul_high(times)
  if price >= 0 and to >= 0 and high < over / 4 {
    (quotient, remainder) = high.div_wide(cents *% times, over)
    return Amount.units(Int(quotient) + Int(2 * remainder + quotient % 2 > over))
  }

  price.mul_div_decimal(to, from, :half_even)
}
