// Prepares a day's listings once, so that each appraisal is a lookup, or a search within one
// family.

part proofs/market

import parallel
import time { Date }
import ./appraisal { Appraisal, Counts }
import ./broadening { Finding }
import ./corrections { NumberedGuide }
import ./family { Family }
import ./guide { Guide }
import ./intake { Intake }
import ./listing { Listing, ListingId, Phone }
import ./money { Currency, Rates }
import ./names { Names, Profile }
import ./policy { Policy }
import ./reposts { Reposts }
import ./rules { Used }
import ./screening { Reason, Terms }
import ./shelf { Offer, Shelf, Variant }
import ./shelving { shelve }

// A snapshot of the listings on one day, with their prices converted to one currency.
pub type Market {
  names: Names,
  families: Map<u32, Family>,
  policy: Policy,
  pub readonly set_aside: List<SetAside>,  // In the order they were given.
  // For proofs, these are what it was made from, and the listing that stands for each one's item.
  listings: ProofOnly<List<Listing>>,
  terms: ProofOnly<Terms>,
  guide: ProofOnly<Guide>,
  items: ProofOnly<List<u32>>,
}
  claim rules.are_items(@items, @listings)
  claim every _, one in @families {
    every offer in one.shelf.offers {
      is_for_a_listing(offer, @listings, @terms) and @items.get(offer.source) == offer.source
    }
  }
  claim every _, one in @families { one.policy == @policy }
  claim every _, one in @families { one.shelf.guide.is_from(@guide) }

// A listing that no appraisal will use.
pub data SetAside { id: ListingId, reason: Reason }

// Without today's rate for the market's own currency, no price can be converted.
pub data NoRate { currency: Currency, date: Date }

NoRate is Shown {
  fn text(self) -> Text { "there's no recent rate for {@currency} on {@date}" }
}

// A `guide` corrects the prices of other models, storage sizes and conditions than a phone's own.
pub fn Market.new(
  listings: [Listing],
  rates: Rates,
  currency: Currency,
  today: Date,
  policy: Policy = Policy {},
  guide: Guide = Guide.empty(),
) -> Market fails NoRate {
  require listings.size < 1 << 32  // A Position has 32 bits.
  claim fails == (rates.on(currency, today) is none)
  claim if succeeds {
    result.listings == listings
      and result.policy == policy
      and identical(result.guide, guide)
      and identical(result.terms.rates, rates)
      and result.terms.today == today
      and result.terms.max_age_days == policy.max_age_days
      and rates.on(currency, today) == result.terms.target_rate
  }

  rate = rates.on(currency, today) else fail NoRate { currency, date: today }
  var names = Names.new(listings.size)
  terms = Terms { rates, today, target_rate: rate, max_age_days: policy.max_age_days }
  (intake, buckets) = Intake.read(listings, terms, edit names)
  merged = Reposts.find(listings, intake, buckets)
  values = NumberedGuide.new(guide, edit names)

  // Each family's products, in the order that its shelf has them.
  var products = Map<u32, List<Size>>()
  for number in 0..intake.products.size {
    invariant every family, numbers in products {
      shelving.are_one_family(numbers, intake) and every earlier in numbers {
        earlier < number and intake.products.key_at(earlier).family == family
      }
    }

    products.get_or_insert(intake.products.key_at(number).family, []).push(number)
  }

  (set_aside, made) = parallel.both_complete(
    () => list_set_aside(intake, merged, listings.size),
    () => parallel.filled_by(products.size, at => {
      own_values = values.for_family(products.key_at(at))
      Family.new(shelve(intake, merged, products.value_at(at), policy, own_values), policy)
    }),
  )
  var families = Map<u32, Family>()
  for at, one in take made { families[products.key_at(at)] = one }
  Market {
    names,
    families,
    policy,
    set_aside,
    listings: proof_only(listings),
    terms: proof_only(terms),
    guide: proof_only(guide),
    items: merged.standing.items,
  }
}

// Suggests a price for a phone, and lists up to `max_strongest` of the comparables that it used.
pub fn Market.appraise(self, phone: Phone, max_strongest: Size = 5) -> Appraisal {
  // These are the listings and prices that the answer was worked out from.
  spec used = @look_up(phone, max_strongest).used
  claim rules.are_admitted(used, @listings, @terms)
  claim rules.is_within(result, used)
  claim rules.are_different_sellers(used) and rules.has_enough(result, used, @policy.min_sellers)
  claim rules.are_different_items(used, @items)
  claim rules.is_counted(result, used) and rules.lists_only(result, used)
  claim if @families.get(@names.find(phone.family)) is some(one) {
    rules.are_corrected(used, one.shelf.guide, Variant.of(@profile_of(phone)))
  }

  claim if @guide.has_equal_values() or rules.is_from_my_own_phone(result) {
    rules.are_only_converted(used)
  }

  @look_up(phone, max_strongest).appraisal
}

// An appraisal, with the prices that it used. Only proofs can read those.
data Evidence { appraisal: Appraisal, used: ProofOnly<List<Used>> = proof_only([]) }

inline fn Market.look_up(self, phone: Phone, max_strongest: Size) -> Evidence {
  claim rules.are_admitted(result.used, @listings, @terms)
  claim rules.is_within(result.appraisal, result.used)
  claim rules.are_different_sellers(result.used)
    and rules.has_enough(result.appraisal, result.used, @policy.min_sellers)
  claim rules.are_different_items(result.used, @items)
  claim rules.is_counted(result.appraisal, result.used)
  claim rules.lists_only(result.appraisal, result.used)
  claim if @families.get(@names.find(phone.family)) is some(one) {
    rules.are_corrected(result.used, one.shelf.guide, Variant.of(@profile_of(phone)))
  }

  claim if @guide.has_equal_values() or rules.is_from_my_own_phone(result.appraisal) {
    rules.are_only_converted(result.used)
  }

  listed = @families.get(@names.find(phone.family))
    else return Evidence { appraisal: :too_few_sellers(Counts {}) }
  wanted = @profile_of(phone)
  found = listed.appraise(wanted, max_strongest)
  spec mine = Variant.of(wanted)
  proof rules_are_kept(found, listed.shelf, mine, @listings, @terms, @policy.min_sellers)
  proof corrections_are_exact(found, listed.shelf, mine, @listings, @guide, @policy.min_sellers)
  proof items_differ(
    prices_of(found.used, listed.shelf, mine, @listings),
    @listings,
    @terms,
    @items,
  )
  used: ProofOnly<List<Used>> = proof_only(prices_of(found.used, listed.shelf, mine, @listings))
  Evidence { appraisal: take found.appraisal, used }
}

inline fn Market.profile_of(self, phone: Phone) -> Profile {
  Profile {
    model: @names.find(phone.model),
    region: @names.find(phone.region),
    storage_gb: phone.storage_gb,
    grade: phone.condition.grade,
  }
}

fn list_set_aside(intake: Intake, merged: Reposts, size: Size) -> List<SetAside> {
  // Every listing is written, and then kept or overwritten, since a branch would often be
  // mispredicted.
  var set_aside =
    List.filled(size - merged.kept() + 1, SetAside { id: ListingId(0), reason: :future_dated })
  var count = 0
  for at in u32(0)..u32(size) {
    row = intake.row(at)
    set_aside[count] = SetAside { id: row.id, reason: row.reason() }
    count += Int((not row.is_usable()) | merged.standing.is_replaced(at))
  }

  set_aside.truncate(count)
  set_aside
}
