// README.md gives these as limits.

import fairprice { Listing, ListingId, Market, Policy, Rate, Rates, SetAside }
import ./fixtures {
  appraisal, asking, counts, days_ago, five, from_seller, galaxy, market, posted, rising, suggested,
  suggestion, today,
}

test "after a fall in price, old advertisements overrule fresh ones until they're stale" {
  listings = asking(1, rising(10, 5300, 50)) + posted(85, asking(11, rising(15, 8800, 20)))
  expect suggestion(listings).range.price == 8940
  expect suggestion(listings, Policy { max_age_days: 60 }).range.price == 5520
}

test "a mistyped rate gives a wrong range, and nothing is set aside" {
  rates = Rates.new("USD", [
    Rate { currency: "MXN", date: days_ago(1), per_base: 17.5 },
    Rate { currency: "MXN", date: today, per_base: 175 },
  ])

  made = Market.new(posted(1, five()), rates, "MXN", today)
  found = suggested(made.appraise(galaxy()))
  expect found.range.price == 48_000 and made.set_aside.is_empty()
}

test "all who give N/A as a fingerprint are one item" {
  expect appraisal(five().map(listing => Listing { ..listing, fingerprint: "N/A" }))
    == :too_few_sellers(counts(1, 1, 1))
}

fn reposts(ids: [Int]) -> List<SetAside> {
  ids.map(id => SetAside { id: ListingId(id), reason: :repost })
}

test "a repost at an ordinary joke price replaces the honest one, and keeps out a doubtful one" {
  joked = posted(3, five()) + [from_seller(1, 6, 1_000_000, 1)]
  (listings, set_aside) =
    each((joked, reposts([1])), (joked + [from_seller(1, 7, 4444)], reposts([1, 7])))
  expect appraisal(listings) == :too_few_sellers(counts(5, 5, 4))
  expect market(listings).set_aside == set_aside
}
