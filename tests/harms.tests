// What must never happen to a seller, tested without the plain version's help.

import fairprice {
  Amount, Appraisal, Listing, ListingId, Phone, Policy, PriceStep, SellerId, Suggestion,
}
import random
import ./fixtures { appraisal, asking, counts, galaxy, offer, posted, rising, suggestion }
import ./sample { Sample }

fn honest(count: Size) -> List<Listing> { asking(0, rising(count, 4600, 200)) }

test "two absurd prices don't move the range, even if they're the only fresh ones" {
  older = posted(85, honest(5))
  jokes = [offer(10, each(0, 20, 1234, 99_999, 1_000_000)), offer(11, each(20, 1_000_000))]
  (before, after) = (suggestion(older), suggestion(older + jokes))
  expect after.range == before.range and after.strongest == before.strongest
}

test "jokes don't make up the number of sellers" {
  expect appraisal(honest(4) + [offer(10, each(1, 20, 1234, 99_999, 1_000_000))])
    is :too_few_sellers(_)
}

test "a crowd that asks 999,999 is ignored, but 5,555 among its neighbors is a price" {
  crowd = List.filled_by(30, at => offer(100 + at, 999_999))
  expect appraisal(crowd) == :too_few_sellers(counts(30, 30, 0))
  found = suggestion(honest(4) + crowd + [offer(9, 5555)])
  expect found.counts.used == 5 and found.range.high <= 5555
}

test "one seller can't pass for many by varying the storage size" {
  var flood = honest(20)
  for at, edit listing in flood {
    listing.seller = SellerId(1)
    listing.phone.storage_gb = u16(128 + at)
  }

  expect appraisal(flood) == :too_few_sellers(counts(20, 1, 1))
}

test "one phone can't pass for many by using other accounts" {
  flood = honest(20).map(listing => Listing { ..listing, fingerprint: "imei" })
  expect appraisal(flood) == :too_few_sellers(counts(1, 1, 1))
}

test "a range lies within the prices of at least five different sellers" (seed: u32, size: u8) {
  var rng = random.new(seed)
  given = Sample.random(edit rng, size, 1)
  :suggested(found) = given.market().appraise(sample.any_phone(edit rng, 1), size) else return
  used = found.strongest
  expect used.size == found.counts.used and used.size >= 5
  expect Set.of(used.map(one => one.seller)).size == used.size
  expect used.any(one => one.adjusted_price <= found.range.low)
  expect used.any(one => one.adjusted_price >= found.range.high)
}

test "no suggestion does harm, under any policy" (seed: u32, size: u8, policy: Policy) {
  var rng = random.new(seed)
  given = Sample { ..Sample.random(edit rng, size, 1), policy, rate_life_days: rng.below(12) }
  phones = sample.listed_and_unlisted_phones(edit rng, 4)
  expect first_harm(given, given.market(), phones) is none
}

test "no suggestion does harm where sellers disagree" (seed: u32, size: u8) {
  var rng = random.new(seed)
  given = Sample.with_factions(edit rng, size % 80)
  expect first_harm(given, given.market(), [sample.base_phone()]) is none
}

test "reposting and reordering change no answer" (seed: u32, size: u8) {
  var rng = random.new(seed)
  var given = Sample.random(edit rng, size, 1)
  for at, edit listing in given.listings { listing.id = ListingId(at) }
  phone = sample.any_phone(edit rng, 1)
  before = given.market().appraise(phone)

  // The copies have lower ids, so the originals still stand for their items.
  copies = given.listings.map(listing => Listing { ..listing, id: listing.id - 1000 })
  given.listings.append(copies)
  rng.shuffle(edit given.listings)
  expect given.market().appraise(phone) == before
}

test "no suggestion does harm, under any guide" (seed: u32, size: u8) {
  var rng = random.new(seed)
  given = Sample { ..Sample.random(edit rng, size, 1), guide: sample.any_guide(edit rng) }
  phones = sample.listed_and_unlisted_phones(edit rng, 4) + [new_model()]
  expect first_harm(given, given.market(), phones) is none
}

fn new_model() -> Phone { Phone { ..sample.base_phone(), model: "New" } }

fn is_from_my_own_phone(answer: Appraisal) -> Bool {
  answer is :suggested(found) and found.scope is :exact | :older | :other_regions
}

test "a guide changes no answer from my own phone's listings, nor what's set aside" (
  seed: u32,
  size: u8,
) {
  var rng = random.new(seed)
  for given in [Sample.random(edit rng, size, 1), Sample.with_factions(edit rng, size % 80)] {
    (before, after) =
      (given.market(), Sample { ..given, guide: sample.any_guide(edit rng) }.market())
    expect after.set_aside == before.set_aside
    for phone in [sample.base_phone(), sample.any_phone(edit rng, 1)] {
      max_strongest = rng.below(12)
      answers = [before.appraise(phone, max_strongest), after.appraise(phone, max_strongest)]
      if answers.any(is_from_my_own_phone) { expect answers[0] == answers[1] }
    }
  }
}

fn without_warning(answer: Appraisal) -> Appraisal {
  :suggested(found) = answer else return answer
  :suggested(Suggestion { ..found, uncorrected: 0 })
}

test "a guide whose values are all equal changes nothing but what's uncorrected" (
  seed: u32,
  size: u8,
) {
  var rng = random.new(seed)
  given = Sample.random(edit rng, size, 1)
  value = [1, 1_000_000, 1 + rng.below(1_000_000)][rng.below(3)]
  guide = sample.any_guide(edit rng).map(entry => sample.revalued(entry, _ => value))
  (before, after) = (given.market(), Sample { ..given, guide }.market())
  for phone in sample.listed_and_unlisted_phones(edit rng, 4) + [new_model()] {
    expect without_warning(after.appraise(phone)) == without_warning(before.appraise(phone))
  }
}

test "scaling a guide's values, and reordering and repeating them, change no answer" (
  seed: u32,
  size: u8,
) {
  var rng = random.new(seed)
  guide = sample.any_guide(edit rng).map(entry => sample.revalued(entry, value => min(value, 1000)))
  var given = Sample { ..Sample.random(edit rng, size, 1), guide }
  before = given.market()

  factor = 1 + rng.below(1000)
  given.guide = (guide + guide).map(entry => sample.revalued(entry, value => value * factor))
  rng.shuffle(edit given.guide)
  after = given.market()
  for phone in sample.listed_and_unlisted_phones(edit rng, 4) + [new_model()] {
    expect after.appraise(phone) == before.appraise(phone)
  }
}

// Compares a market's answers with and without a step.
fn check_step(given: Sample, step: PriceStep, phones: [Phone]) {
  stepped = Sample { ..given, policy: Policy { ..given.policy, price_step: step } }
  (before, after) = (given.market(), stepped.market())
  expect after.set_aside == before.set_aside
  expect first_harm(stepped, after, phones) is none
  for phone in phones {
    :suggested(full) = before.appraise(phone, given.listings.size) else {
      expect after.appraise(phone) == before.appraise(phone)
      continue
    }

    :suggested(found) = after.appraise(phone) else panic("a step took the range away")
    expect found
      == Suggestion { ..full, range: found.range, strongest: full.strongest.first_items(5) }

    (was, now) = (full.range, found.range)
    expect (now.price - was.price).abs().units <= step.units / 2
    expect max(was.low - now.low, now.high - was.high).units <= step.units / 2
    if nearest_within(was.price, step, full) is none {
      expect now == was
      continue
    }

    for (figure, rounded) in [(was.low, now.low), (was.price, now.price), (was.high, now.high)] {
      if nearest_within(figure, step, full) is some(nearest) { expect rounded.units == nearest }
    }
  }
}

// Returns a figure's nearest multiple in cents, if that's within the comparables' prices.
fn nearest_within(figure: Amount, step: PriceStep, full: Suggestion) -> i128? {
  nearest = (2 * i128(figure.units) + step.units) / (2 * i128(step.units)) * step.units
  is_within = full.strongest.any(one => one.adjusted_price.units <= nearest)
    and full.strongest.any(one => one.adjusted_price.units >= nearest)
  if is_within { nearest } else { none }
}

test "a step changes only the figures, to the nearest multiples wherever the prices allow" (
  seed: u32,
  size: u8,
) {
  var rng = random.new(seed)
  guide = if rng.chance(0.5) { sample.any_guide(edit rng) } else { [] }
  given = Sample { ..Sample.random(edit rng, size, 1), guide }
  phones = sample.listed_and_unlisted_phones(edit rng, 4) + [new_model()]
  check_step(given, sample.any_step(edit rng), phones)
  check_step(Sample.with_factions(edit rng, size % 80), sample.any_step(edit rng), [
    sample.base_phone(),
  ])
}

test "a step only rounds the figures where a few believable jokes are far from the rest" (
  seed: u32,
  size: u8,
) {
  var rng = random.new(seed)
  usual = 4000 + rng.below(2000)
  prices = List.filled_by(5 + size % 40, _ => Amount(usual + rng.below(200)))
    + List.filled_by(1 + rng.below(2), _ => Amount(usual * (70 + rng.below(80)) / 100))
  given = Sample { listings: asking(1, prices), rates: [], base: "MXN", currency: "MXN" }
  phones = [galaxy(), Phone { ..galaxy(), model: "Unlisted" }]
  check_step(given, Amount(100 * (1 + rng.below(20))), phones)
}

test "a step only rounds the figures in a market that has stored answers for unlisted models" {
  var rng = random.new(5)
  given = Sample.random(edit rng, 15_000, 1)
  phones =
    ["Salta", "Nowhere"].map(region => Phone { ..sample.base_phone(), model: "Unlisted", region })

  check_step(given, each(10_000, 230_000, 800_000, 5_000_000), phones)
}
