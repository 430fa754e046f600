// Prepares a day's listings once, so that each appraisal is a lookup, or a search within one
// family.

import parallel
import time { Date }
import ./appraisal { Appraisal, Counts }
import ./family { Family }
import ./intake { Intake }
import ./listing { Listing, ListingId, Phone }
import ./money { Amount, Currency, Rates }
import ./names { Names, Profile }
import ./policy { Policy }
import ./reposts { Reposts }
import ./screening { Reason, Terms }
import ./shelf { Offer }
import ./shelving { shelve }

// A snapshot of the listings on one day, with their prices adjusted to one currency.
pub type Market {
  names: Names,
  families: Map<u32, Family>,
  policy: Policy,
  pub readonly set_aside: List<SetAside>,  // In the order they were given.
  // What it was made from, for proofs.
  listings: ProofOnly<List<Listing>>,
  terms: ProofOnly<Terms>,
}
  claim every _, one in @families {
    every offer in one.shelf.offers { is_for_a_listing(offer, @listings, @terms) }
  }
  claim every _, one in @families { one.min_sellers == @policy.min_sellers }

spec fn is_for_a_listing(offer: Offer, listings: [Listing], terms: Terms) -> Bool {
  listings.get(offer.source) is some(listing)
    and listing.id == offer.id
    and listing.seller == offer.seller
    and terms.admits(listing, offer.adjusted_price)
}

// A listing that no appraisal will use.
pub data SetAside { id: ListingId, reason: Reason }

// Without today's rate for the market's own currency, no price can be adjusted.
pub data NoRate { currency: Currency, date: Date }

NoRate is Shown {
  fn text(self) -> Text { "there's no recent rate for {@currency} on {@date}" }
}

pub fn Market.new(
  listings: [Listing],
  rates: Rates,
  currency: Currency,
  today: Date,
  policy: Policy = Policy {},
) -> Market fails NoRate {
  claim fails == (rates.on(currency, today) is none)
  claim if succeeds {
    result.listings == listings
      and result.policy == policy
      and identical(result.terms.rates, rates)
      and result.terms.today == today
      and result.terms.max_age_days == policy.max_age_days
      and rates.on(currency, today) == result.terms.target_rate
  }

  rate = rates.on(currency, today) else fail NoRate { currency, date: today }
  var names = Names.new(listings.size)
  terms = Terms { rates, today, target_rate: rate, max_age_days: policy.max_age_days }
  (rows, buckets) = Intake.read(listings, terms, edit names)
  merged = Reposts.find(listings, rows, buckets)

  // Each family's products, in the order that its shelf has them.
  var products = Map<u32, List<Size>>()
  for number in 0..rows.products.size {
    invariant every family, numbers in products {
      shelving.are_one_family(numbers, rows) and every earlier in numbers {
        earlier < number and rows.products.key_at(earlier).family == family
      }
    }

    products.get_or_insert(rows.products.key_at(number).family, []).push(number)
  }

  (set_aside, made) = parallel.both_complete(
    () => list_set_aside(rows, merged, listings.size),
    () => parallel.filled_by(
      products.size,
      at => Family.new(shelve(rows, merged, products.value_at(at), policy), policy.min_sellers),
    ),
  )
  var families = Map<u32, Family>()
  for at, one in take made { families[products.key_at(at)] = one }
  Market {
    names,
    families,
    policy,
    set_aside,
    listings: proof_only(listings),
    terms: proof_only(terms),
  }
}

// Suggests a price for a phone, and lists up to `max_strongest` of the comparables that it used.
pub fn Market.appraise(self, phone: Phone, max_strongest: Size = 5) -> Appraisal {
  spec used = @look_up(phone, max_strongest).used

  // Each price that's used is that of a listing which is neither stale nor from the future,
  // adjusted by the rate for its date.
  claim every one in used {
    @listings.has(one.listing) and @terms.admits(one.listing, one.adjusted_price)
  }

  // The range lies within those prices.
  claim if result is :suggested(found) {
    found.range.low <= found.range.price <= found.range.high
      and (any one in used { one.adjusted_price <= found.range.low })
      and any one in used { one.adjusted_price >= found.range.high }
  }

  // There are enough of them, or else there's no range.
  claim match result {
    :suggested(found) =>
      used.size >= @policy.min_sellers and found.counts.used >= @policy.min_sellers
    :too_few_sellers(counts) => counts.used < @policy.min_sellers
  }

  // The comparables that are listed are among them.
  claim if result is :suggested(found) {
    every listed in found.strongest {
      any one in used {
        listed.id == one.listing.id
          and listed.seller == one.listing.seller
          and listed.adjusted_price == one.adjusted_price
      }
    }
  }

  @look_up(phone, max_strongest).appraisal
}

// An appraisal, with the prices that it used. Only proofs can read those.
data Evidence { appraisal: Appraisal, used: ProofOnly<List<Used>> = proof_only([]) }

spec data Used { listing: Listing, adjusted_price: Amount }

inline fn Market.look_up(self, phone: Phone, max_strongest: Size) -> Evidence {
  listed = @families.get(@names.find(phone.family))
    else return Evidence { appraisal: :too_few_sellers(Counts {}) }
  wanted = Profile {
    model: @names.find(phone.model),
    region: @names.find(phone.region),
    storage_gb: phone.storage_gb,
    grade: phone.condition.grade,
  }

  found = listed.appraise(wanted, max_strongest)
  used: ProofOnly<List<Used>> = proof_only(
    found.used.map(row => Used {
      listing: @listings[listed.shelf.offers[row].source],
      adjusted_price: listed.shelf.offers[row].adjusted_price,
    })
  )

  Evidence { appraisal: take found.appraisal, used }
}

fn list_set_aside(rows: Intake, merged: Reposts, size: Size) -> List<SetAside> {
  // Every listing is written, and then kept or overwritten, since a branch would often be
  // mispredicted.
  var set_aside =
    List.filled(size - merged.kept + 1, SetAside { id: ListingId(0), reason: :future_dated })
  var count = 0
  for at in u32(0)..u32(size) {
    row = rows.row(at)
    set_aside[count] = SetAside { id: row.id, reason: row.reason() }
    count += Int((not row.is_usable()) | merged.is_replaced(at))
  }

  set_aside.truncate(count)
  set_aside
}
