// No seller counts in a range for more than the next heaviest, or a quarter of the whole.

import fairprice { Amount, Listing, ListingId, Phone, Policy, SellerId }
import random { Rng }
import ./fixtures { asking, counts, days_ago, galaxy, offer, range, rising, suggestion }

fn old_and_unlike(listing: Listing) -> Listing {
  Listing {
    ..listing,
    phone: Phone { ..galaxy(), model: "A55", storage_gb: 256, region: "Sonora" },
    posted: days_ago(85),
  }
}

test "one fresh exact match doesn't set the range against ten others, but is still the strongest" {
  others = asking(2, rising(10, 4600, 40)).map(old_and_unlike)
  (model, is_listed) = each(("A54", true), ("A56", false))
  found = suggestion(others + [offer(1, 6900)], phone: Phone { ..galaxy(), model })
  expect found.range == range(4600, 5040, 5610)
  expect found.scope == :related_models
  expect found.counts == counts(11, 11, 11)
  expect found.strongest[0].id == ListingId(1)
  expect found.strongest[0].weight == if is_listed { 1 } else { 0.3 }
}

fn fresh_and_older() -> List<Listing> {
  [offer(1, 6000), Listing { ..offer(2, 4800), posted: days_ago(60) }]
}

test "the heavier of two prices counts as much as the other, and shows its own weight" {
  found = suggestion(fresh_and_older(), Policy { min_sellers: 2 })
  expect found.range == range(4800, 5370, 6000)
  expect found.scope == :older and found.counts == counts(2, 2, 2)
  expect found.strongest.map(one => one.weight) == [1, 0.25]
}

test "a price that's alone isn't limited" {
  found = suggestion(fresh_and_older(), Policy { min_sellers: 1 })
  expect found.range == range(6000, 6000, 6000)
  expect found.scope == :exact and found.counts == counts(1, 1, 1)
}

// Each of the sellers has the same price for all of their listings, which are of different models.
// The weight of each is 0.0336, so a third of 16 is less than that of any listing from last week.
fn light_sellers(edit rng: Rng, sellers: Size, listings_each: Size) -> List<Listing> {
  prices = List.filled_by(sellers, _ => Amount(4000 + 10 * rng.below(190)))
  List.filled_by(sellers * listings_each, at => {
    var listing = old_and_unlike(offer(at, prices[at % sellers]))
    listing.seller = SellerId(at % sellers)

    // allow(slow-guard): a name is a few bytes.
    listing.phone.model = "Model {at / sellers}"
    listing.phone.storage_gb = 128  // Answers are only stored for a family's common sizes.
    listing
  })
}

// A seller who's over the limit counts for just that, so their age and likeness can't matter.
fn expect_limited(edit rng: Rng, others: [Listing], phone: Phone) {
  heavy = offer(-1, Amount(4000 + 10 * rng.below(190)))
  var lighter = Listing { ..heavy, posted: days_ago(1 + rng.below(7)) }
  if rng.chance(0.5) { lighter.phone.region = "Sonora" }
  expect suggestion(others + [heavy], phone: phone).range
    == suggestion(others + [lighter], phone: phone).range
}

test "past the limit, a seller's weight doesn't move a range" (seed: u32, size: u8) {
  var rng = random.new(seed)
  phone = if rng.chance(0.5) { galaxy() } else { Phone { ..galaxy(), model: "A56" } }
  others = light_sellers(edit rng, 4 + size % 13, 1 + rng.below(3))
  expect_limited(edit rng, others, phone)
}

test "past the limit, a seller's weight doesn't move a range in a family that has stored answers" {
  var rng = random.new(each(1, 2, 3))
  phone = Phone { ..galaxy(), model: "A56", region: each("Yucatán", "Nowhere") }
  others = light_sellers(edit rng, 16, 260)
  expect_limited(edit rng, others, phone)
}
