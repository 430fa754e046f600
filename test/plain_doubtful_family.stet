// Compares the built package with the plain version on one large family in which most prices are
// doubtful. Its first fences are disputed, and many of its items are reposted at doubtful prices.

import fairprice { Amount }
import random
import /tests/comparison { Comparison }
import /tests/plain
import /tests/sample { Sample }

fn main() {
  var rng = random.new(7)
  var given = Sample.random(edit rng, 200_000, 1)
  for edit listing in given.listings {
    listing.currency = "ARS"
    listing.price = match rng.below(10) {
      0..=5 => Amount(111_111 * (3 + rng.below(3)))
      6 => Amount(400_000 + 1000 * rng.below(100))
      else => 5000
    }
  }

  slow = plain.large_market(given)
  phones = sample.listed_and_unlisted_phones(edit rng, 8)
  for _ in 0..2 {
    both = Comparison.new(given, slow)
    for phone in phones {
      if both.appraise(phone) is not :suggested(found) or found.range.low < 300_000 {
        panic("the jokes won, for {phone}")
      }
    }

    given.policy.price_step = 250_000
  }

  Console.print("The answers agree.")
}
