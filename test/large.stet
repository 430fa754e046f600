// Compares the built package with the plain version on more comparables than fit in one block of
// its vector loops. Other tests run those loops a lane at a time.

import fairprice { Listing, ListingId, Phone, SellerId }
import random
import /tests/plain
import /tests/sample { Sample }

fn main() {
  var rng = random.new(1)
  var given = Sample.random(edit rng, 300_000, 1)

  // The plain version compares every pair of listings to find reposts, which would take hours. So
  // these have none, and it screens them one at a time.
  var slow = plain.Market { items: [], set_aside: [] }
  var alone = Sample { listings: [], rates: given.rates }
  for at, edit listing in given.listings {
    listing = Listing { ..listing, id: ListingId(at), seller: SellerId(-at), fingerprint: "" }
    alone.listings = [listing]
    screened = plain.market(alone)
    slow.items.extend(screened.items)
    slow.set_aside.extend(screened.set_aside)
  }

  compare(given, slow)
  for _ in 0..3 {
    given.guide = sample.any_guide(edit rng)
    compare(given, slow)
  }
}

fn compare(given: Sample, slow: plain.Market) {
  fast = given.market()
  if fast.set_aside != slow.set_aside { panic("other listings were set aside") }

  for model in ["Base", "Pro", "New", "Unlisted"] {
    phone = Phone { family: "Family 0", model, storage_gb: 128, condition: :good, region: "Salta" }
    answer = fast.appraise(phone)
    if answer != slow.appraise(phone, given) { panic("the plain version has another answer") }
    :suggested(found) = answer else panic("no range was offered")
    Console.print("{model}: {found.range} from {found.counts}")
  }
}
