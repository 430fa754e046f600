// Compares the built package with the plain version on more comparables than fit in one block of
// its vector loops. Other tests run those loops a lane at a time.

import fairprice { Phone }
import random
import /tests/comparison { Comparison }
import /tests/plain
import /tests/sample { Sample }

fn main() {
  var rng = random.new(1)
  var given = Sample.random(edit rng, 500_000, 1)
  slow = plain.large_market(given)
  compare(given, slow)
  for _ in 0..3 {
    given.guide = sample.any_guide(edit rng)
    compare(given, slow)
  }
}

fn compare(given: Sample, slow: plain.Market) {
  both = Comparison.new(given, slow)
  for model in ["Base", "Pro", "New", "Unlisted"] {
    phone = Phone { ..sample.base_phone(), model }
    :suggested(found) = both.appraise(phone) else panic("no range was offered")
    Console.print("{model}: {found.range} from {found.counts}")
  }
}
