// No seller counts in a range for more than the next heaviest, or a quarter of the whole.

import fairprice { Amount, Counts, Listing, ListingId, Phone, Policy, PriceRange }
import ./fixtures { asking, days_ago, galaxy, offer, suggestion }

fn old_and_unlike(listing: Listing) -> Listing {
  Listing {
    ..listing,
    phone: Phone { ..galaxy(), model: "A55", storage_gb: 256, region: "Sonora" },
    posted: days_ago(85),
  }
}

test "one fresh exact match doesn't set the range against ten others, but is still the strongest" {
  others = asking(2, List.filled_by(10, at => Amount(4600 + 40 * at))).map(old_and_unlike)
  (model, is_listed) = each(("A54", true), ("A56", false))
  found = suggestion(others + [offer(1, 6900)], phone: Phone { ..galaxy(), model })
  expect found.range == PriceRange { low: 4600, price: 5040, high: 5610 }
  expect found.scope == :related_models
  expect found.counts == Counts { items: 11, sellers: 11, used: 11 }
  expect found.strongest[0].id == ListingId(1)
  expect found.strongest[0].weight == if is_listed { 1 } else { 0.3 }
}

fn fresh_and_older() -> List<Listing> {
  [offer(1, 6000), Listing { ..offer(2, 4800), posted: days_ago(60) }]
}

test "the heavier of two prices counts as much as the other, and shows its own weight" {
  found = suggestion(fresh_and_older(), Policy { min_sellers: 2 })
  expect found.range == PriceRange { low: 4800, price: 5370, high: 6000 }
  expect found.scope == :older and found.counts == Counts { items: 2, sellers: 2, used: 2 }
  expect found.strongest.map(one => one.weight) == [1, 0.25]
}

test "a price that's alone isn't limited" {
  found = suggestion(fresh_and_older(), Policy { min_sellers: 1 })
  expect found.range == PriceRange { low: 6000, price: 6000, high: 6000 }
  expect found.scope == :exact and found.counts == Counts { items: 1, sellers: 1, used: 1 }
}
