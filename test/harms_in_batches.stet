// Looks for harm in a market of several batches, whose family has stored answers for unlisted
// models. The plain version has no part in it.

import fairprice { Listing, ListingId, SellerId }
import random
import /tests/harms
import /tests/sample { Sample }

fn main() {
  var rng = random.new(4)
  var given = Sample.random(edit rng, 140_000, 1)
  phones = sample.listed_and_unlisted_phones(edit rng, 8)
  if harms.first_harm(given, given.market(), phones) is some(harm) { panic("{harm}") }

  for at, edit listing in given.listings { listing.id = ListingId(at) }
  before = given.market()
  if phones.any(phone => before.appraise(phone) is :too_few_sellers(_)) {
    panic("a phone got no range")
  }

  // Each kind of repost has to be found, whichever batches its listings are in. The new ones have
  // lower ids or come first, so the originals still stand for their items.
  originals = copy given.listings
  reposts = originals.map(listing => repost(listing, rng.below(3)))
  given.listings = reposts.reversed() + originals
  after = given.market()
  if phones.any(phone => after.appraise(phone) != before.appraise(phone)) {
    panic("reposts changed an answer")
  }

  Console.print("No harm was found.")
}

// Each kind is tied to the original in just one way.
fn repost(original: Listing, kind: Int) -> Listing {
  stranger = Listing {
    ..original,
    id: original.id - 1_000_000,
    seller: SellerId(-1 - Int(original.id)),
    fingerprint: "",
  }

  if kind == 0 { return Listing { ..stranger, id: original.id } }
  if kind == 1 and original.fingerprint != "" {
    return Listing { ..stranger, fingerprint: original.fingerprint }
  }

  Listing { ..stranger, seller: original.seller }
}
