// README.md gives these as limits.

import fairprice { Amount, Counts, Listing, Market, Policy, Rate, Rates }
import ./fixtures { appraisal, asking, days_ago, galaxy, suggestion, today }

fn five() -> List<Listing> { asking(1, [4600, 4700, 4800, 4900, 5000]) }

fn posted(age_days: Int, listings: [Listing]) -> List<Listing> {
  listings.map(listing => Listing { ..listing, posted: days_ago(age_days) })
}

test "after a fall in price, old advertisements overrule fresh ones until they're stale" {
  listings = asking(1, List.filled_by(10, at => Amount(5300 + 50 * at)))
    + posted(85, asking(11, List.filled_by(15, at => Amount(8800 + 20 * at))))
  expect suggestion(listings).range.price == 8940
  expect suggestion(listings, Policy { max_age_days: 60 }).range.price == 5520
}

test "a mistyped rate gives a wrong range, and nothing is set aside" {
  rates = Rates.new("USD", [
    Rate { currency: "MXN", date: days_ago(1), per_base: 17.5 },
    Rate { currency: "MXN", date: today, per_base: 175 },
  ])

  market = Market.new(posted(1, five()), rates, "MXN", today)
  :suggested(found) = market.appraise(galaxy()) else panic("no range was offered")
  expect found.range.price == 48_000 and market.set_aside.is_empty()
}

test "all who give N/A as a fingerprint are one item" {
  expect appraisal(five().map(listing => Listing { ..listing, fingerprint: "N/A" }))
    == :too_few_sellers(Counts { items: 1, sellers: 1, used: 1 })
}
