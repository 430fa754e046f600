// Compares the built package with the plain version when every listing has a model and a region of
// its own, which fills a batch's 16-bit numbers to the last one.

import fairprice { ListingId }
import random
import /tests/comparison { Comparison }
import /tests/plain
import /tests/sample { Sample }

fn main() {
  var rng = random.new(3)
  var given = Sample.random(edit rng, 70_000, 2)
  for at, edit listing in given.listings {
    // allow(slow-guard): a name is a few bytes.
    listing.phone.model = "Model {at}"
    listing.phone.region = "Town {at}"
    listing.id = ListingId(if at % 2 == 0 { Int.min_value() + at } else { Int.max_value() - at })
  }

  both = Comparison.new(given, plain.large_market(given))
  for at in [0, 65_535, 65_536, 69_999] { _ = both.appraise(given.listings[at].phone) }
  Console.print("The answers agree.")
}
