// Where enough of the country's sellers agree on a phone's price, they check a region's.

import fairprice { Amount, Counts, Listing, Phone, PriceRange, Scope }
import ./fixtures { asking, days_ago, galaxy, suggestion }

// The cheapest `count` of twenty in another region, who ask from 4,610 to 4,990.
fn country(count: Size = 20) -> List<Listing> {
  asking(100, List.filled_by(count, at => Amount(4610 + 20 * at)))
    .map(listing => Listing { ..listing, phone: Phone { ..galaxy(), region: "Sonora" } })
}

test "two local jokes don't beat the country, though three honest prices are far apart" {
  found = suggestion(asking(1, [4000, 4800, 6000, 15_000, 17_000]) + country())
  expect found.range == PriceRange { low: 4660, price: 4800, high: 4940 }
  expect found.scope == :other_regions
    and found.counts == Counts { items: 25, sellers: 25, used: 23 }
}

test "six down payments don't beat five honest local sellers, and the answer stays local" {
  (age_days, scope) = each((0, Scope.exact), (45, Scope.older))
  local = (asking(1, [4600, 4700, 4800, 4900, 5000]) + asking(6, [500; 6])).map(listing => Listing {
    ..listing,
    posted: days_ago(age_days),
  })

  found = suggestion(local + country())
  expect found.range == PriceRange { low: 4640, price: 4800, high: 4960 }
  expect found.scope == scope and found.counts == Counts { items: 11, sellers: 11, used: 5 }
}

test "one ordinary joke can't vouch for doubtful ones against the country" {
  found = suggestion(asking(1, [1_000_000, 999_999, 999_999, 999_999, 999_999]) + country())
  expect found.range == PriceRange { low: 4660, price: 4800, high: 4940 }
  expect found.scope == :other_regions
    and found.counts == Counts { items: 25, sellers: 25, used: 20 }
}

test "a dearer region keeps its answer" {
  found = suggestion(asking(1, [6000, 6100, 6200, 6300, 6400]) + country())
  expect found.range == PriceRange { low: 6020, price: 6200, high: 6380 }
  expect found.scope == :exact and found.counts == Counts { items: 5, sellers: 5, used: 5 }
}

fn far_dearer() -> List<Listing> { asking(1, [9000, 9100, 9200, 9300, 9400]) }

test "fourteen believed prices check nothing" {
  found = suggestion(far_dearer() + country(14))
  expect found.range == PriceRange { low: 9000, price: 9200, high: 9400 }
  expect found.scope == :exact and found.counts == Counts { items: 5, sellers: 5, used: 5 }
}

test "fifteen give a far dearer region the country's answer" {
  found = suggestion(far_dearer() + country(15))
  expect found.range == PriceRange { low: 4610, price: 4750, high: 4890 }
  expect found.scope == :other_regions
    and found.counts == Counts { items: 20, sellers: 20, used: 15 }
}

test "other conditions, storage sizes and models check nothing" {
  other = each(
    Phone { ..galaxy(), condition: :worn },
    Phone { ..galaxy(), storage_gb: 256 },
    Phone { ..galaxy(), model: "A55" },
  )
  others = country().map(listing => Listing { ..listing, phone: other })
  expect suggestion(far_dearer() + others) == suggestion(far_dearer())
}

test "the search stops at the country's answer, even if all of its sellers are local" {
  // The first four widen the country's fence to take in the 9,999s. The local fence is placed
  // without them, and believes only two prices.
  found = suggestion(asking(1, [100, 200, 90_000, 95_000, 4000, 4100]) + asking(7, [9999; 13]))
  expect found.scope == :other_regions
  expect found.counts == Counts { items: 19, sellers: 19, used: 15 }
}
