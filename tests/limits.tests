// The cases that README.md gives as limits, where the answer isn't the one that a seller would
// want.

import fairprice { Listing, ListingId, Market, Policy, Rate, Rates, SellerId, SetAside }
import ./fixtures {
  appraisal, asking, counts, days_ago, five, from_seller, galaxy, market, offer, posted, range,
  rising, suggested, suggestion, today, with_country,
}

test "jokes that are most of a scope set the price, unless the country can check them" {
  local = asking(100, [4800, 9000, 12_000, 16_000, 20_000])
  expect suggestion(with_country(local, 9)).range.price > 10_000
  expect 4600 <= suggestion(with_country(local, 99)).range.price <= 5000
}

test "two jokes get inside the fence of three scattered prices, unless the country can check them" {
  local = asking(100, [4000, 4800, 6000, 15_000, 17_000])
  expect suggestion(with_country(local, 9)).range.price == 7830
  expect 4600 <= suggestion(with_country(local, 99)).range.price <= 5000
}

test "one ordinary joke vouches for doubtful ones, unless the country can check them" {
  local = asking(100, [1_000_000, 999_999, 999_999, 999_999, 999_999])
  expect suggestion(with_country(local, 9)).range.price == 1_000_000
  expect 4600 <= suggestion(with_country(local, 99)).range.price <= 5000
}

test "jokes win if too few ordinary prices back the 9,999s" {
  listings = asking(1, [9999; 20]) + asking(21, [10_000; 4]) + asking(25, [500; 5])
  expect suggestion(listings).range.price == 500
}

test "a majority of doubtful jokes wins if enough ordinary jokes back it" {
  added = asking(7, [999_999; 20]) + asking(27, [1_000_000; 5])
  expect suggestion(asking(1, [4800; 6]) + added).range.price == 1_000_000
}

test "one joke takes the range away if all but one of the honest prices are doubtful" {
  listings = asking(1, [9999; 20]) + [offer(0, 9500)]
  expect suggestion(listings).range.price == 9980
  expect appraisal(listings + [offer(-1, 50)]) is :too_few_sellers(_)
}

test "a joke can decide whether a range is rounded" {
  (hundred, policy) = (asking(1, rising(100, 4550, 1)), Policy { price_step: 1000 })
  expect suggestion(hundred, policy).range == range(4550, 4600, 4649)
  expect suggestion(hundred + asking(101, [6000]), policy).range.price == 5000
}

test "after a fall in price, old advertisements overrule fresh ones until they're stale" {
  listings = asking(1, rising(10, 5300, 50)) + posted(85, asking(11, rising(15, 8800, 20)))
  expect suggestion(listings).range.price == 8940
  expect suggestion(listings, Policy { max_age_days: 60 }).range.price == 5520
}

test "a mistyped rate gives a wrong range, and nothing is set aside" {
  rates = Rates.new("USD", [
    Rate { currency: "MXN", date: days_ago(1), per_base: 17.5 },
    Rate { currency: "MXN", date: today, per_base: 175 },
  ])

  made = Market.new(posted(1, five()), rates, "MXN", today)
  found = suggested(made.appraise(galaxy()))
  expect found.range.price == 48_000 and made.set_aside.is_empty()
}

test "all who give N/A as a fingerprint are one item" {
  expect appraisal(five().map(listing => Listing { ..listing, fingerprint: "N/A" }))
    == :too_few_sellers(counts(1, 1, 1))
}

fn reposts(ids: [Int]) -> List<SetAside> {
  ids.map(id => SetAside { id: ListingId(id), reason: :repost })
}

test "a repost at an ordinary joke price replaces the honest one, and keeps out a doubtful one" {
  joked = posted(3, five()) + [from_seller(1, 6, 1_000_000, 1)]
  (listings, set_aside) =
    each((joked, reposts([1])), (joked + [from_seller(1, 7, 4444)], reposts([1, 7])))
  expect appraisal(listings) == :too_few_sellers(counts(5, 5, 4))
  expect market(listings).set_aside == set_aside
}

test "phones that one shop once listed stay one item, whoever is selling them now" {
  resold = List.filled_by(5, at => Listing { ..offer(at, 5000), fingerprint: "imei {at}" })
  sold = posted(400, resold).map(one => Listing { ..one, id: one.id + 100, seller: SellerId(99) })
  stale = sold.map(one => SetAside { id: one.id, reason: :stale })
  expect market(resold).set_aside.is_empty()
  expect market(resold + sold).set_aside == reposts([0, 1, 2, 3]) + stale
}
