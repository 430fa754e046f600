// A few joke prices mustn't drag a suggestion away from the honest ones.

import fairprice { Amount, Listing, Phone, Policy }
import random { Rng }
import ./fixtures {
  any_honest, asking, galaxy, in_sonora, market, offer, suggested, suggestion, with_country,
}
import ./sample

// Jokes match the phone exactly and were posted today, so nothing outweighs them. Some are copies
// of the one before, since jokers who agree are the hardest to tell from a market.
fn jokes(edit rng: Rng, count: Size, any_price: fn(edit Rng) -> Amount) -> List<Listing> {
  var price = any_price(edit rng)
  List.filled_by(count, at => {
    if rng.chance(0.5) { price = any_price(edit rng) }
    offer(-1 - at, price)
  })
}

// Every factor between the two prices is as likely as any other.
fn between(edit rng: Rng, low: F64, high: F64) -> Amount {
  Amount((low * (high / low).pow(rng.float())).to_int_clamped())
}

// It's at least ten times too high or too low.
fn absurd(edit rng: Rng) -> Amount {
  if rng.chance(0.5) { between(edit rng, 1.0, 460.0) } else { between(edit rng, 50_000.0, 9e16) }
}

test "absurd prices hardly move the price, while the honest ones are a majority" (
  seed: u32,
  size: u8,
) {
  var rng = random.new(seed)
  listings = any_honest(edit rng, 5 + Int(size), 30)
  added = jokes(edit rng, rng.below(listings.size), absurd)
  (before, after) = (suggestion(listings).range, suggestion(listings + added).range)
  expect 4600 <= after.low and after.high <= 5000

  // They can still change where the estimate starts, and so how it's rounded.
  expect (after.price - before.price).abs() <= 10
}

test "up to four absurd prices leave a range within the honest ones, in any scope" (
  seed: u32,
  size: u8,
) {
  var rng = random.new(seed)
  var listings = any_honest(edit rng, 5 + size % 12, 90)
  for edit listing in listings {
    if rng.chance(0.5) { listing.phone.region = "Jalisco" }
    if rng.chance(0.3) { listing.phone.condition = :worn }
    if rng.chance(0.3) { listing.phone.storage_gb = 256 }
    if rng.chance(0.3) { listing.phone.model = "A55" }
  }

  found = suggestion(listings + jokes(edit rng, 1 + rng.below(4), absurd)).range
  expect 4600 <= found.low and found.high <= 5000
}

test "up to four absurd prices leave a range within the honest ones, under any step" (
  seed: u32,
  size: u8,
) {
  var rng = random.new(seed)
  listings = any_honest(edit rng, 5 + size % 12, 90) + jokes(edit rng, 1 + rng.below(4), absurd)
  found = suggestion(listings, Policy { price_step: sample.any_step(edit rng) }).range
  expect 4600 <= found.low and found.high <= 5000
}

test "a minority of jokes can't take a range past one and a half times the honest prices" (
  seed: u32,
  size: u8,
) {
  var rng = random.new(seed)
  listings = any_honest(edit rng, 5 + Int(size), 30)
  added = jokes(edit rng, rng.below(listings.size), (edit r) => between(edit r, 1000.0, 25_000.0))
  found = suggestion(listings + added).range
  expect 3065 <= found.low and found.high <= 7505
}

test "one believable joke for ten honest prices leaves the price among those" (
  seed: u32,
  size: u8,
) {
  var rng = random.new(seed)
  listings = any_honest(edit rng, 10 + Int(size), 0)
  added = jokes(edit rng, listings.size / 10, (edit r) => between(edit r, 3000.0, 7600.0))
  expect 4600 <= suggestion(listings + added).range.price <= 5050
}

test "one joker's many listings pull no harder than one" (seed: u32, size: u8) {
  var rng = random.new(seed)
  var listings = any_honest(edit rng, 5, 90)
  listings[0].phone.model = "A55"
  joke = offer(-1, between(edit rng, 1000.0, 25_000.0))
  flood = List.filled_by(size, at => Listing {
    ..offer(-2 - at, joke.price),
    seller: joke.seller,
    phone: Phone { ..galaxy(), model: "Joke {at}" },
  })

  expect suggestion(listings + [joke] + flood).range == suggestion(listings + [joke]).range
}

test "absurd prices don't move a stored answer for an unlisted model" {
  var rng = random.new(each(1, 2, 3))
  listings = any_honest(edit rng, 5000, 90)
  var added = jokes(edit rng, 1000, absurd)
  for edit joke in added { joke.phone.region = "Jalisco" }
  unlisted = Phone { ..galaxy(), model: "A56", region: each("Jalisco", "Yucatán", "Nowhere") }
  expect suggestion(listings + added, phone: unlisted).range
    == suggestion(listings, phone: unlisted).range
}

test "even a majority of local jokes leave a range within the honest prices of a larger country" (
  seed: u32,
  size: u8,
) {
  var rng = random.new(seed)
  local = asking(1000, List.filled(rng.below(8), Amount(4800)))
  added = jokes(edit rng, size % 40, (edit r) => {
    if r.chance(0.5) { between(edit r, 100.0, 3000.0) } else { between(edit r, 7600.0, 50_000.0) }
  })

  found = suggestion(with_country(local + added, 15 + 3 * added.size)).range
  expect 4600 <= found.low and found.high <= 5000
}

// These ask from 7,400 to 11,100, which is a factor of 1.5. All but `ordinary` are doubtful.
fn honest_with_doubts(edit rng: Rng, ordinary: Size, doubtful: Size) -> List<Listing> {
  List.filled_by(ordinary + doubtful, id => {
    price = if id < ordinary { 7400 + 100 * rng.below(38) } else { 1111 * (7 + rng.below(3)) }
    offer(id, Amount(price))
  })
}

fn far_from_those(edit rng: Rng) -> Amount {
  if rng.chance(0.2) {
    return if rng.chance(0.5) { 555 } else { 999_999 }
  }

  if rng.chance(0.5) { between(edit rng, 2.0, 740.0) } else { between(edit rng, 111_000.0, 9e16) }
}

test "an honest majority is believed in any scope, if just enough of its prices are ordinary" (
  seed: u32,
  size: u8,
) {
  var rng = random.new(seed)
  policy = Policy { min_sellers: 1 + rng.below(6) }
  majority = honest_with_doubts(edit rng, policy.min_sellers + rng.below(3), size)
  listings = majority + jokes(edit rng, rng.below(majority.size), far_from_those)
  made = market(listings, policy)
  for phone in [
    galaxy(),
    in_sonora(),
    Phone { ..galaxy(), condition: :worn },
    Phone { ..galaxy(), storage_gb: 256 },
    Phone { ..galaxy(), model: "Unlisted" },
  ] {
    found = suggested(made.appraise(phone))
    expect found.counts.used == majority.size
    expect 7400 <= found.range.low and found.range.high <= 11_100
  }
}

test "a mostly doubtful honest majority checks a region, however it and the jokes are spread" (
  seed: u32,
  size: u8,
) {
  var rng = random.new(seed)
  majority = honest_with_doubts(edit rng, 5 + rng.below(3), 10 + Int(size))
  var listings = majority + jokes(edit rng, rng.below(majority.size), far_from_those)
  share_elsewhere = rng.float()
  for edit listing in listings[..majority.size] {
    if rng.chance(share_elsewhere) { listing.phone.region = "Sonora" }
  }

  found = suggestion(listings).range
  expect 7400 <= found.low and found.high <= 11_100
}
