// Times three days of a national site's job: prepare a market, read what was set aside, and
// appraise phones one at a time. Its arguments are the numbers of listings and of phones, and then
// any price step in pesos, and then `guided` if the site has a guide.

import fairprice {
  Amount, Appraisal, Comparable, Guide, Market, Policy, PriceStep, Rates, Suggestion,
}
import random
import time { Date }
import /tests/national { Site }

const first_day = Date { year: 2027, month: 1, day: 8 }

fn main() -> u8 {
  args = Env.args()
  is_guided = args.last() is some(last) and last == "guided"
  numbers = args[..args.size - Int(is_guided)]
  [some(size), some(phone_count)] =
    numbers.first_items(2).map(arg => arg.to_int()) else return usage()
  if size < 0 or phone_count < 0 or numbers.size > 3 { return usage() }

  var policy = Policy {}
  if numbers.get(2) is some(arg) { policy.price_step = step_of(arg) else return usage() }

  var rng = random.new(1)
  site = Site.new(edit rng, 150)
  entries = if is_guided { site.guide() } else { [] }
  for today in [0, 1, 2].filter_map(days => first_day.plus_days(days)) {
    given = site.day(edit rng, today, size)
    phones = List.filled_by(phone_count, _ => site.phone_to_appraise(edit rng))

    start = Clock.monotonic()
    rates = Rates.new("USD", given.rates)
    market = Market.new(given.listings, rates, "ARS", today, policy, Guide.new(entries))
    var digest: u64 = 0
    for one in market.set_aside { digest = mixed(digest, Int(one.id) * 8 + Int(one.reason)) }
    prepared = Clock.monotonic()
    for phone in phones { digest = digest *% 31 +% digest_of(market.appraise(phone)) }
    end = Clock.monotonic()

    // Using the listings here keeps the time that it takes to free them out of the measurement.
    Console.print("{today}: {market.set_aside.size} of {given.listings.size} set aside, {digest}")
    Log.line("prepared in {prepared - start}, and appraised in {end - prepared}")
  }

  0
}

fn step_of(arg: [u8]) -> PriceStep? { PriceStep.of(try Amount.read(try arg.utf8())) }

// Covers every part of an answer, so that two builds can be compared. The patterns name every
// field, so that a new one can't be left out.
fn digest_of(appraisal: Appraisal) -> u64 {
  match appraisal {
    :too_few_sellers(counts) => combined([counts.items, counts.sellers, counts.used])
    :suggested(found) => {
      Suggestion { range, scope, counts, uncorrected, strongest } = found
      var digest = combined([range.low.units, range.price.units, range.high.units])
        ^ combined([counts.items, counts.sellers, counts.used, Int(scope), uncorrected])
      for one in strongest { digest = digest *% 31 +% digest_of_comparable(one) }
      digest
    }
  }
}

fn digest_of_comparable(one: Comparable) -> u64 {
  Comparable { id, seller, converted_price, adjusted_price, weight } = one
  combined([Int(id), Int(seller), converted_price.units, adjusted_price.units, weight.units])
}

fn combined(numbers: [Int]) -> u64 {
  var digest: u64 = 0
  for number in numbers { digest = mixed(digest, number) }
  digest
}

fn mixed(digest: u64, number: Int) -> u64 { digest *% 1_000_003 +% u64.wrap(number) }

fn usage() -> u8 {
  Log.line("usage: daily LISTINGS PHONES [STEP] [guided]")
  2
}
