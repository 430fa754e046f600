// Compares the built package with the plain version on a national site's million listings. That
// takes many batches and buckets, several cores, and families that are large enough to have their
// answers for unlisted models worked out ahead of time. It's done without a guide and with one,
// and then for fewer phones with a price step.

import fairprice { Scope }
import random { Rng }
import time { Date }
import /tests/national { Site }
import /tests/comparison { Comparison }
import /tests/plain
import /tests/sample { Sample }

fn main() {
  var rng = random.new(2)
  site = Site.new(edit rng, 150)
  var given = site.day(edit rng, Date { year: 2027, month: 1, day: 8 }, 1_000_000)
  slow = plain.large_market(given)
  compare(site, given, slow, edit rng)
  given.guide = site.guide()
  compare(site, given, slow, edit rng)

  // The second step is coarse enough to reach many phones' lowest or highest prices.
  given.policy.price_step = 10_000
  compare(site, given, slow, edit rng, 100)
  (given.guide, given.policy.price_step) = ([], 250_000)
  compare(site, given, slow, edit rng, 100)
}

fn compare(site: Site, given: Sample, slow: plain.Market, edit rng: Rng, phone_count: Size = 600) {
  both = Comparison.new(given, slow)
  var scopes = Set<Scope>()
  for turn in 0..phone_count {
    var phone = site.phone_to_appraise(edit rng)
    if turn % 5 == 0 { phone.model = "Unlisted" }
    if turn % 35 == 0 { phone.region = "Nowhere" }

    max_strongest = if turn % 3 == 0 { rng.below(40) } else { 5 }
    if both.appraise(phone, max_strongest) is :suggested(found) { scopes.add(found.scope) }
  }

  Console.print("The answers agree, in {scopes.size} scopes.")
}
