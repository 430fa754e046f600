// A joke repost mustn't wipe out an item's honest price.

import fairprice { Amount, Listing, ListingId, Market, Phone, Rate, Rates, SellerId, SetAside }
import random { Rng }
import /src/placeholders
import ./fixtures {
  appraisal, asking, counts, five, from_seller, in_sonora, market, posted, range, suggestion, today,
  usual_range,
}
import ./sample { Sample }

// Returns the ids that are set aside, which all have to be reposts.
fn reposts(listings: [Listing], rates: Rates = Rates.new("MXN", [])) -> List<Int> {
  set_aside = Market.new(listings, rates, "MXN", today).set_aside
  expect set_aside.all(one => one.reason is :repost)
  set_aside.map(one => Int(one.id))
}

test "a repost at a far doubtful price is set aside, and the honest one stands" {
  listings = posted(3, five()) + [from_seller(1, 6, each(999_999, 123), 0)]
  found = suggestion(listings)
  expect found.range == usual_range
  expect found.scope == :exact and found.counts == counts(5, 5, 5) and reposts(listings) == [6]
}

test "a near doubtful repost stands, though a far one is newer" {
  listings =
    posted(3, five()) + [from_seller(1, 6, each(999_999, 123), 0), from_seller(1, 7, 4444, 1)]
  found = suggestion(listings)
  expect found.range == range(4550, 4770, 4990)
  expect found.scope == :exact and found.counts == counts(5, 5, 5) and reposts(listings) == [1, 6]
}

fn cut_to_4444(from: Amount) -> List<Listing> {
  asking(1, [4600, 4700, 4800, 4900]) + [from_seller(5, 5, from, 3), from_seller(5, 6, 4444, 0)]
}

test "a doubtful price that's just a third of the ordinary one stands" {
  found = suggestion(cut_to_4444(13_332))
  expect found.range == range(4510, 4690, 4870)
  expect found.scope == :exact
    and found.counts == counts(5, 5, 5)
    and reposts(cut_to_4444(13_332)) == [5]
}

test "a doubtful price that's under a third of the ordinary one doesn't stand" {
  listings = cut_to_4444(each(13_333, 13_332.01))
  expect appraisal(listings) == :too_few_sellers(counts(5, 5, 4))
  expect reposts(listings) == [6]
}

test "a doubtful price stands at up to three times the ordinary one, once both are converted" {
  rates = Rates.new("MXN", [Rate { currency: "USD", date: today, per_base: 0.05 }])
  doubtful = Listing { ..from_seller(1, 2, 555, 0), currency: "USD" }
  expect reposts([from_seller(1, 1, 3700, 0), doubtful], rates) == [1]
  expect reposts([from_seller(1, 1, 3699.99, 0), doubtful], rates) == [2]
}

test "an item with no ordinary price keeps its newest" {
  expect reposts([from_seller(1, 1, 4444, 3), from_seller(1, 2, 999_999, 0)]) == [1]
}

test "a doubtful repost that stands brings its own condition and region" {
  moved = Listing { ..from_seller(1, 6, 4444), phone: Phone { ..in_sonora(), condition: :worn } }
  listings = posted(3, five()) + [moved]
  found = suggestion(listings)
  expect found.scope == :near_condition and found.counts == counts(5, 5, 5)
  expect found.range == range(4670, 4820, 4970) and found.uncorrected == 1
  expect found.strongest[4].adjusted_price == 4444 and found.strongest[4].weight == 0.48
  expect reposts(listings) == [1]
}

test "an id that's given again at a placeholder price is set aside, and its first copy is used" {
  listings = posted(3, five()) + [from_seller(5, 5, 1)]
  found = suggestion(listings)
  expect found.scope == :exact and found.counts == counts(5, 5, 5) and found.range == usual_range
  expect market(listings).set_aside == [SetAside { id: ListingId(5), reason: :placeholder }]
  best = found.strongest[0]
  expect best.id == ListingId(5) and best.adjusted_price == 5000 and best.weight == 0.93
}

// It's as new as a listing can be, and is tied to the original in just one way.
fn joke_repost(edit rng: Rng, original: Listing, number: Int) -> Listing {
  joke = Listing {
    id: ListingId(number),
    seller: SellerId(number),
    phone: sample.any_phone(edit rng, 1),
    price: if rng.chance(0.5) { 123 } else { 777_777_777_777 },
    currency: "ARS",
    posted: today,
  }

  if rng.chance(0.3) { return Listing { ..joke, id: original.id } }
  if original.fingerprint != "" { return Listing { ..joke, fingerprint: original.fingerprint } }
  Listing { ..joke, seller: original.seller, phone: original.phone }
}

test "joke reposts of ordinary prices change no answer, however they're linked" (
  seed: u32,
  size: u8,
) {
  var rng = random.new(seed)
  var given = Sample.random(edit rng, size, 1)
  before = given.market()
  var originals = given.listings.filter(
    listing => placeholders.credibility(listing.price) is :ordinary
      and not before.set_aside.any(one => one.id == listing.id)
  )

  var expected = copy before.set_aside
  for number in 1000..1000 + originals.size {
    joke = joke_repost(edit rng, originals[rng.below(originals.size)], number)
    given.listings.push(joke)
    expected.push(SetAside { id: joke.id, reason: :repost })
    originals.push(joke)  // A joke may be reposted in turn.
  }

  after = given.market()
  expect after.set_aside == expected
  for phone in sample.listed_and_unlisted_phones(edit rng, 4) {
    expect after.appraise(phone) == before.appraise(phone)
  }
}
