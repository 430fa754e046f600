import fairprice { ListingId, Policy, SellerId }
import random { Rng }
import ./comparison { Comparison }
import ./fixtures { days_ago }

// Returns the package's appraisals of a few phones, after checking them against the plain version.
// Nobody lists the first two models, though a guide may have the first.
fn compared(given: Sample, edit rng: Rng) -> List<Appraisal> {
  both = Comparison.new(given, market(given))
  List.filled_by(8, turn => {
    var phone = sample.any_phone(edit rng, 2)
    if turn == 0 { phone.model = "new" }
    if turn == 1 { phone.model = "Unlisted" }
    both.appraise(phone, rng.below(12))
  })
}

fn guided_sample(edit rng: Rng, size: Size, policy: Policy = Policy {}) -> Sample {
  Sample { ..Sample.random(edit rng, size, 2), policy, guide: sample.any_guide(edit rng) }
}

test "every answer is the plain version's, under any policy" (seed: u32, size: u8, policy: Policy) {
  var rng = random.new(seed)
  currency = if rng.chance(0.5) { "ARS" } else { "USD" }
  _ = compared(Sample { ..Sample.random(edit rng, size, 2), policy, currency }, edit rng)
}

test "every answer is the plain version's, where sellers disagree about one phone" (
  seed: u32,
  size: u8,
) {
  var rng = random.new(seed)
  given = Sample.with_factions(edit rng, size % 80)
  both = Comparison.new(given, market(given))
  for (model, region) in [("Base", "Salta"), ("Base", "Jujuy"), ("Unlisted", "Salta")] {
    // allow(slow-guard): a name is a few bytes.
    phone = Phone { ..sample.base_phone(), model, region }
    for max_strongest in [0, 5, 9] { _ = both.appraise(phone, max_strongest) }
  }
}

test "every answer is the plain version's, however long a rate lives and whichever are missing" (
  seed: u32,
  size: u8,
  rate_life_days: Size,
) {
  var rng = random.new(seed)
  var given = Sample { ..Sample.random(edit rng, size, 2), rate_life_days, currency: "USD" }
  share_kept = rng.float()
  given.rates.retain(_ => rng.chance(share_kept))
  rng.shuffle(edit given.rates)
  _ = compared(given, edit rng)
}

test "every answer is the plain version's, for each life of a rate that bridges more gaps" {
  var rng = random.new(1), counts = Set<Int>()
  var given = Sample.random(edit rng, 400, 2)
  for at, edit listing in given.listings { listing.posted = days_ago(at % 90) }
  for rate_life_days in [0, 1, 2, 6, 7, 8, 12] {
    given.rate_life_days = rate_life_days
    _ = compared(given, edit rng)
    counts.add(given.market().set_aside.count(one => one.reason is :no_rate))
  }

  expect counts.size == 7
}

test "the plain version agrees in every scope, on refusals, and on every reason to set aside" {
  var rng = random.new(1), scopes = Set<Scope>(), reasons = Set<Reason>(), refusals = 0
  for size in 0..300 by 10 {
    given = Sample.random(edit rng, size, 2)
    reasons.extend(given.market().set_aside.map(one => one.reason))
    for answer in compared(given, edit rng) {
      match answer {
        :suggested(suggestion) => scopes.add(suggestion.scope)
        :too_few_sellers(_) => refusals += 1
      }
    }
  }

  expect scopes.size == Scope.all.size and reasons.size == Reason.all.size and refusals > 0
}

test "looking reposts up finds the same as comparing every pair" (seed: u32, size: u8) {
  var rng = random.new(seed)
  given = Sample.random(edit rng, size, 2)
  expect large_market(given) == market(given)
}

test "every answer is the plain version's, under any guide" (seed: u32, size: u8, policy: Policy) {
  var rng = random.new(seed)
  _ = compared(guided_sample(edit rng, size, policy), edit rng)
  _ = compared(guided_sample(edit rng, size), edit rng)
}

test "the plain version agrees in each wider scope, whether all prices are corrected or only some" {
  var rng = random.new(1), seen = Set<(Scope, Bool)>()
  for size in 20..200 by 2 {
    for answer in compared(guided_sample(edit rng, size), edit rng) {
      :suggested(found) = answer else continue
      if found.strongest.any(one => one.adjusted_price != one.converted_price) {
        seen.add((found.scope, found.uncorrected == 0))
      }
    }
  }

  expect seen.size == 6
}

test "every answer is the plain version's, under any step, with a guide or without" (
  seed: u32,
  size: u8,
) {
  var rng = random.new(seed)
  policy = Policy { min_sellers: 1 + rng.below(6), price_step: sample.any_step(edit rng) }
  _ = compared(Sample { ..Sample.random(edit rng, size, 2), policy }, edit rng)
  _ = compared(guided_sample(edit rng, size, policy), edit rng)
}

// A few sellers, ids and fingerprints tie these together in every way, and their prices are at, and
// just past, a factor of three from each other.
test "the plain version agrees on which of an item's ordinary and doubtful prices stands" (
  seed: u32,
  size: u8,
) {
  var rng = random.new(seed)
  prices: List<Amount> = [1, 123, 740, 1481, 2222, 4444, 4600, 6666, 9999, 13_332, 13_333, 999_999]
  count = 2 + size % 40
  listings = List.filled_by(count, _ => Listing {
    id: ListingId(rng.below(3 * count)),
    seller: SellerId(rng.below(count / 3 + 1)),
    phone: sample.any_phone(edit rng, 1),
    price: prices[rng.below(prices.size)],
    currency: "ARS",
    posted: days_ago(rng.below(4)),
    fingerprint: if rng.chance(0.5) { "{rng.below(count / 2)}" } else { "" },
  })

  _ = compared(
    Sample { listings, rates: [], base: "ARS", policy: Policy { min_sellers: 1 } },
    edit rng,
  )
}
