// Where enough of the country's sellers agree on a phone's price, they check a region's.

import fairprice { Listing, Phone, Scope }
import ./fixtures {
  asking, counts, five, galaxy, in_sonora, posted, range, rising, suggestion, usual_range,
}

// The cheapest `count` of twenty in another region, who ask from 4,610 to 4,990.
fn country(count: Size = 20) -> List<Listing> { asking(100, rising(count, 4610, 20), in_sonora()) }

test "two local jokes don't beat the country, though three honest prices are far apart" {
  found = suggestion(asking(1, [4000, 4800, 6000, 15_000, 17_000]) + country())
  expect found.range == range(4660, 4800, 4940)
  expect found.scope == :other_regions and found.counts == counts(25, 25, 23)
}

test "six down payments don't beat five honest local sellers, and the answer stays local" {
  (age_days, scope) = each((0, Scope.exact), (45, Scope.older))
  local = posted(age_days, five() + asking(6, [500; 6]))
  found = suggestion(local + country())
  expect found.range == usual_range
  expect found.scope == scope and found.counts == counts(11, 11, 5)
}

test "one ordinary joke can't vouch for doubtful ones against the country" {
  found = suggestion(asking(1, [1_000_000, 999_999, 999_999, 999_999, 999_999]) + country())
  expect found.range == range(4660, 4800, 4940)
  expect found.scope == :other_regions and found.counts == counts(25, 25, 20)
}

test "a dearer region keeps its answer" {
  found = suggestion(asking(1, [6000, 6100, 6200, 6300, 6400]) + country())
  expect found.range == range(6020, 6200, 6380)
  expect found.scope == :exact and found.counts == counts(5, 5, 5)
}

fn far_dearer() -> List<Listing> { asking(1, [9000, 9100, 9200, 9300, 9400]) }

test "fourteen believed prices are too few for the country to check a region" {
  found = suggestion(far_dearer() + country(14))
  expect found.range == range(9000, 9200, 9400)
  expect found.scope == :exact and found.counts == counts(5, 5, 5)
}

test "fifteen believed prices give a far dearer region the country's answer" {
  found = suggestion(far_dearer() + country(15))
  expect found.range == range(4610, 4750, 4890)
  expect found.scope == :other_regions and found.counts == counts(20, 20, 15)
}

test "other conditions, storage sizes and models don't check a region" {
  other = each(
    Phone { ..galaxy(), condition: :worn },
    Phone { ..galaxy(), storage_gb: 256 },
    Phone { ..galaxy(), model: "A55" },
  )
  others = country().map(listing => Listing { ..listing, phone: other })
  expect suggestion(far_dearer() + others) == suggestion(far_dearer())
}

test "the search stops at the country's answer, even if all of its sellers are local" {
  // The first four widen the country's fence to take in the 9,999s. The local fence is placed
  // without them, and believes only two prices.
  found = suggestion(asking(1, [100, 200, 90_000, 95_000, 4000, 4100]) + asking(7, [9999; 13]))
  expect found.scope == :other_regions
  expect found.counts == counts(19, 19, 15)
}
