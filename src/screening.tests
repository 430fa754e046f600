import /tests/fixtures { days_ago, offer, today }
import ./money { Rate }

// A dollar cost 16 pesos 90 days ago, and costs 20 today.
fn verdict(price: Amount, currency: Currency, age_days: Int) -> Verdict {
  rates = Rates.new("USD", [
    Rate { currency: "MXN", date: days_ago(90), per_base: 16 },
    Rate { currency: "MXN", date: today, per_base: 20 },
    Rate { currency: "PYG", date: today, per_base: 10_000 },
  ])

  listing = Listing { ..offer(1, price), currency, posted: days_ago(age_days) }
  var screener = Screener.new(Terms { rates, today, target_rate: 20, max_age_days: 90 }, 1)
  screener.screen(listing)
}

test "a price in another currency is converted" {
  expect verdict(300, "USD", 5)
    == :usable(Usable { converted_price: 6000, age_days: 5, is_doubtful: false })
  expect verdict(3_000_000, "PYG", 0)
    == :usable(Usable { converted_price: 6000, age_days: 0, is_doubtful: false })
}

test "an old price is raised by as much as its currency has fallen" {
  expect verdict(4800, "MXN", 90)
    == :usable(Usable { converted_price: 6000, age_days: 90, is_doubtful: false })
}

test "a pattern is judged before it's converted" {
  expect verdict(1234, "USD", 0) == :set_aside(:placeholder)
  expect verdict(999, "USD", 0)
    == :usable(Usable { converted_price: 19_980, age_days: 0, is_doubtful: true })
}

expect verdict(300, "USD", each(-1, -2_000_000)) == :set_aside(:future_dated)
expect verdict(300, "USD", each(91, 700_000)) == :set_aside(:stale)
expect verdict(1500, "BRL", 0) == :set_aside(:no_rate)
expect verdict(6000, "MXN", 40) == :set_aside(:no_rate)
expect verdict(2, "PYG", 0) == :set_aside(:out_of_range)
expect verdict(Amount.units(Int.max_value()), "USD", 0) == :set_aside(:out_of_range)

test "a verdict doesn't depend on the listings that were screened before" (
  steps: List<(u8, Bool)>,
) {
  rates = Rates.new("USD", [
    Rate { currency: "MXN", date: days_ago(20), per_base: 16 },
    Rate { currency: "MXN", date: days_ago(3), per_base: 20 },
  ])

  terms = Terms { rates, today, target_rate: 20, max_age_days: 90 }
  var reused = Screener.new(terms, 3)
  for (age, in_pesos) in steps {
    listing = Listing {
      ..offer(1, 300),
      currency: if in_pesos { "MXN" } else { "USD" },
      posted: days_ago(Int(age) - 5),
    }

    var fresh = Screener.new(terms, 0)
    expect reused.screen(listing) == fresh.screen(listing)
  }
}
